stet 55 sha384:26ddffcae810c9e652173bd82c143449b901fbec22662ef3d37be99e9c436ea6b13803723d2f2c6d0cbd96cded67af8a

// All that this program may access.
limits src/main.stet
  may listen on ($HOST or 127.0.0.1):($PORT or 8080)
  may connect to $DATABASE_URL

  // One file says which rows a statement can reach. Plain SQL can reach any.
  only src/access may use server/tables
  only src/backlog may use src/access.all_lines
  only src/backlog, src/dispatch_facts may use src/access.all_open_lines, src/shipping_history.stet
  only src/backlog, src/shipping_history may use src/access.all_orders
  only src/shipping_history may use src/access.all_shipments, src/access.all_return_notes, src/access.all_shipment_pieces, src/access.all_return_pieces
  nobody may use db.unchecked
