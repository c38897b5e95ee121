// The tables. Every statement in the program is checked against them.
import server/db
import server/db_rules
import server/idempotency_sql
import ./access

pub type Migrations {}

// At startup the server runs any of these that it hasn't run before. To change a table, add a step
// at the end, and never edit one that has run. For a rule that spans rows, such as a total, add a
// step from server/db_rules.
pub Migrations is db.Schema {
  plain = access.catalog_tables
  steps = [
    // Another app has another id, so neither starts on the other's database. Only change it if you
    // copy this project to begin a new app.
    db.app_id("4a8523619516c6f4"),
    idempotency_sql.create_table,
    db.step(
      "create_account",
      """
        create table account (
          id bigserial primary key,
          name text not null,
          role text not null,
          token_hash bytea unique);
        insert into account (name, role) values ('admin', 'admin')
        """,
    ),
    db.step(
      "create_part",
      """
        create table part (
          number text primary key,
          name text not null,
          price numeric(10, 2) not null check (price >= 0),
          stock bigint not null default 0 check (stock >= 0))
        """,
    ),
    db.step(
      "create_machine",
      """
        create table machine (
          serial bigint primary key,
          customer_id bigint not null references account);
        create index machine_by_customer on machine (customer_id, serial)
        """,
    ),
    db.step(
      "create_replacement",
      """
        create table replacement (
          id bigserial primary key,
          recorded_at timestamptz not null default now());
        create table replacement_serials (
          replacement_id bigint not null references replacement,
          position bigint not null,
          first_serial bigint not null,
          last_serial bigint not null check (last_serial >= first_serial),
          primary key (replacement_id, position));
        create table replacement_piece (
          replacement_id bigint not null references replacement,
          position bigint not null,
          old_part text not null references part,
          new_part text not null references part,
          quantity bigint not null check (quantity > 0),
          is_common boolean not null,
          primary key (replacement_id, position));
        create index piece_by_old_part on replacement_piece (old_part);
        create index piece_by_new_part on replacement_piece (new_part)
        """,
    ),
    db.step(
      "create_order",
      """
        create table spare_order (
          id bigserial primary key,
          serial bigint not null references machine,
          customer_id bigint not null references account,
          reference text not null,
          placed_at timestamptz not null default now());
        create index order_by_customer on spare_order (customer_id, id);
        create index order_by_machine on spare_order (serial);
        create table order_line (
          order_id bigint not null references spare_order,
          number bigint not null,
          part text not null references part,
          quantity bigint not null check (quantity > 0),
          ordered_price numeric(10, 2) not null,
          supply jsonb not null,
          is_open boolean not null,
          has_ready boolean not null,
          primary key (order_id, number));
        create index open_line_by_part on order_line (part) where is_open;
        create index open_line_by_order on order_line (order_id) where is_open;
        create index ready_line_by_order on order_line (order_id) where has_ready
        """,
    ),
    db_rules.on_update(
      "original_line_is_kept",
      "order_line",
      "(new.part, new.quantity, new.ordered_price) = (old.part, old.quantity, old.ordered_price)",
    ),
    db.step(
      "create_price_decision",
      """
        alter table order_line
          add approved_price numeric(20, 2) not null,
          add declined_price numeric(20, 2) check (declined_price > approved_price),
          add needs_approval boolean not null;
        create index line_to_approve on order_line (order_id, number) where needs_approval;
        create table price_decision (
          id bigserial primary key,
          order_id bigint not null,
          line_number bigint not null,
          verdict text not null,
          unit_price numeric(20, 2) not null,
          account_id bigint not null references account,
          decided_at timestamptz not null default now(),
          foreign key (order_id, line_number) references order_line);
        create index decision_by_line on price_decision (order_id, line_number)
        """,
    ),
    db_rules.always(
      "higher_price_is_approved",
      "order_line",
      """
        approved_price = ordered_price or exists (
          select 1 from price_decision d
          where d.order_id = order_line.order_id and d.line_number = order_line.number
            and d.verdict = 'approve' and d.unit_price = order_line.approved_price)
        """,
    ),
    db.step(
      "create_shipment",
      """
        create table shipment (
          id bigserial primary key,
          order_id bigint not null references spare_order,
          shipped_at timestamptz not null default now(),
          unique (order_id, id));
        create table shipment_line (
          shipment_id bigint not null,
          order_id bigint not null,
          line_number bigint not null,
          filled_before bigint not null,
          filled bigint not null check (filled >= filled_before),
          primary key (shipment_id, order_id, line_number),
          foreign key (order_id, shipment_id) references shipment (order_id, id),
          foreign key (order_id, line_number) references order_line);
        create table shipment_piece (
          shipment_id bigint not null,
          order_id bigint not null,
          line_number bigint not null,
          position bigint not null,
          part text not null references part,
          quantity bigint not null check (quantity > 0),
          price numeric(10, 2) not null,
          via jsonb not null,
          primary key (shipment_id, line_number, position),
          foreign key (shipment_id, order_id, line_number) references shipment_line);
        create index shipped_by_order on shipment_piece (order_id, part)
        """,
    ),
    db_rules.on_update("shipped_piece_is_final", "shipment_piece", "false"),
    db.step(
      "cancel_lines",
      """
        alter table order_line add is_canceled boolean not null default false
        """,
    ),
    db.step(
      "withdraw_replacements",
      """
        alter table replacement add withdrawn_at timestamptz
        """,
    ),
    // These parts' lines are planned again at startup. Fill it again whenever the planner's rules
    // change.
    db.step(
      "create_part_to_replan",
      """
        create table part_to_replan (part text primary key references part);
        insert into part_to_replan select distinct part from order_line where is_open
        """,
    ),
    db.step(
      "replan_needless_change_overs",
      """
        insert into part_to_replan select distinct part from order_line where is_open
        on conflict do nothing
        """,
    ),
    db_rules.on_delete("line_is_never_deleted", "order_line", "false"),
    db_rules.on_delete("shipped_piece_is_never_deleted", "shipment_piece", "false"),
    db_rules.on_update("filled_count_is_final", "shipment_line", "false"),
    db.step(
      "replan_whole_sets",
      """
        insert into part_to_replan select distinct part from order_line where is_open
        on conflict do nothing
        """,
    ),
    db.step(
      "replan_stand_ins_and_first_calls",
      """
        insert into part_to_replan select distinct part from order_line where is_open
        on conflict do nothing
        """,
    ),
    db.step(
      "create_return_note",
      """
        create table return_note (
          id bigserial primary key,
          order_id bigint not null references spare_order,
          returned_at timestamptz not null default now(),
          restock boolean not null,
          unique (order_id, id));
        create table return_line (
          return_id bigint not null,
          order_id bigint not null,
          line_number bigint not null,
          filled bigint not null check (filled >= 0),
          primary key (return_id, order_id, line_number),
          foreign key (order_id, return_id) references return_note (order_id, id),
          foreign key (order_id, line_number) references order_line);
        create table return_piece (
          return_id bigint not null,
          order_id bigint not null,
          line_number bigint not null,
          position bigint not null,
          part text not null references part,
          quantity bigint not null check (quantity > 0),
          price numeric(10, 2) not null,
          via jsonb not null,
          primary key (return_id, line_number, position),
          foreign key (return_id, order_id, line_number) references return_line);
        create index returned_by_order on return_piece (order_id, part, line_number)
        """,
    ),
    // It's checked once for each line of a note, since a check for each piece is too slow.
    db_rules.on_insert(
      "returned_pieces_have_shipped",
      "return_line",
      """
        not exists (
          select 1 from (
            select s.part, s.price, s.via, s.quantity from shipment_piece s
            where s.order_id = new.order_id and s.line_number = new.line_number
            union all select r.part, r.price, r.via, -r.quantity from return_piece r
            where r.order_id = new.order_id and r.line_number = new.line_number) moved
          group by moved.part, moved.price, moved.via having sum(moved.quantity) < 0)
        """,
    ),
    db_rules.on_update("return_note_is_final", "return_note", "false"),
    db_rules.on_update("returned_count_is_final", "return_line", "false"),
    db_rules.on_update("returned_piece_is_final", "return_piece", "false"),
    db_rules.on_delete("returned_piece_is_never_deleted", "return_piece", "false"),
    // These times say what was in force when a piece shipped. `now()` is from before a change's
    // turn.
    db.step(
      "date_changes_in_turn",
      """
        alter table replacement alter recorded_at set default clock_timestamp();
        alter table shipment alter shipped_at set default clock_timestamp();
        alter table return_note alter returned_at set default clock_timestamp()
        """,
    ),
    db.step(
      "replan_started_sets_and_kits",
      """
        insert into part_to_replan select distinct part from order_line where is_open
        on conflict do nothing
        """,
    ),
  ]
}
