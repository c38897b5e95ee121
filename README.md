# Superseded Spare Parts

An order service for a machine builder's spare parts, on Postgres. SPEC.md says what it's for.
