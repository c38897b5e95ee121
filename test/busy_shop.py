#!/usr/bin/env -S python3 -B
"""Changes a large backlog through the built program, while another customer keeps ordering."""
from helpers.backlogs import change_backlog
from helpers.shop import run

run(lambda shop: change_backlog(shop, "W", serials=[1, 2], width=99))
