#!/bin/bash
# Fills the database with ten years of a large county's visits, asks for each list, and saves a
# visit, an appeal, a decision, a void, two replacements, an inspector's void and a corrected owner.
# A query or a rule that's planned badly runs past the server's time limit, and fails the script.
set -e
command -v psql > /dev/null || { echo "psql isn't installed" > "$SKIP_FILE"; exit 0; }

ADMIN_TOKEN=an-admin-token-for-this-test "$PROGRAM" 2> server.log &
server=$!
trap 'kill $server' EXIT
curl -sf -o /dev/null --retry 60 --retry-delay 1 --retry-all-errors "$URL/healthz"

# The rows are made up, so the rules are off while they're added.
psql "$DATABASE_URL" -q -v ON_ERROR_STOP=1 <<'SQL'
insert into account (name, role, token_hash)
values ('Sue', 'supervisor', sha256('sue')), ('Ida', 'inspector', null),
  ('Jon', 'inspector', null), ('Olga', 'owner', sha256('olga'));
insert into account (name, role) select 'Owner', 'owner' from generate_series(1, 3000);
insert into premises (name, address, owner_id)
select 'Kitchen', 'Main St', 5 + n % 3000 from generate_series(1, 5000) n;

begin;
insert into checklist
  (effective_from, least_for_a, least_for_b, least_for_c, critical_cap, item_count, published_by)
values ('2010-01-01', 90, 80, 70, 'C', 10, 2);
insert into checklist_item (checklist_id, code, position, title, points, is_critical)
select 1, 'item-' || n, n, 'Item', 10, n <= 8 from generate_series(1, 10) n;
commit;

alter table inspection disable trigger user;
alter table finding disable trigger user;
alter table appeal disable trigger user;
alter table decision disable trigger user;
insert into inspection
  (premises_id, inspector_id, visited_on, appeal_by, checklist_id, score, grade, has_critical_breach)
select kitchen, 3 + visit % 2, date '2016-01-01' + visit * 180 + kitchen % 170, '2026-12-31', 1,
  90, 'B', hashint4(kitchen * 20 + visit) % 5 = 0
from generate_series(1, 20) visit, generate_series(1, 5000) kitchen;
insert into finding (inspection_id, checklist_id, item, position, passed)
select id, 1, 'item-' || n, n, not (n = 10 or has_critical_breach and n = 1 + (hashint8(id) & 7))
from inspection, generate_series(1, 10) n;

insert into appeal (inspection_id, items, reason, filed_by)
select id, '{item-1}', 'Unfair', 5 from inspection where id % 20 = 0;
insert into decision
  (inspection_id, overturned, reason, score, grade, has_critical_breach, decided_by)
select inspection_id, items, 'Agreed', 90, 'A', false, 2 from appeal where inspection_id < 99000;
insert into voiding (inspection_id, reason, voided_by)
select id, 'Mistaken', 2 from inspection where id % 41 = 0;
alter table inspection enable trigger user;
alter table finding enable trigger user;
alter table appeal enable trigger user;
alter table decision enable trigger user;
analyze account, premises, checklist, checklist_item, inspection, finding, appeal, decision,
  voiding;
SQL

ask() {
  curl -sf -o reply.json -w "%{time_total} s: $1 $2\n" -H "Authorization: Bearer $1" "$URL$2"
}

for who in sue olga; do
  for path in /premises /premises/3000/inspections /reinspections-due \
    "/appeals?status=pending" "/appeals?status=moot"; do
    ask $who "$path"
  done
done

for query in "?premises_id=77" "?item=item-9" "?item=item-3" "?since=2025-01-01" ""; do
  ask sue "/reports/repeat-critical-failures$query"
done

grep -q '"next"' reply.json
ask sue /reports/voided-inspections
grep -q '"next"' reply.json

# Kim is new, so she may follow any result. Kitchen 3000 is Olga's.
psql "$DATABASE_URL" -qc "insert into account values (default, 'Kim', 'inspector', sha256('kim'))"

send() {
  curl -sf -o reply.json -w "%{time_total} s: $1 $2\n" -H "Authorization: Bearer $1" "$URL$2" \
    -H "Content-Type: application/json" -d "$3"
}

passes=$(printf ',{"item":"item-%s","passed":true}' {2..10})
send kim /premises/3000/inspections \
  '{"visited_on":"2025-12-31","findings":[{"item":"item-1","passed":false}'"$passes]}"
grep -q '"grade":"C"' reply.json
send olga /inspections/100001/appeal '{"items":["item-1"],"reason":"Unfair"}'
send sue /inspections/100001/appeal/decision '{"overturned":["item-1"],"reason":"Agreed"}'
grep -q '"grade":"A"' reply.json
send sue /inspections/100001/void '{"reason":"Mistaken"}'
send kim /premises/3000/inspections \
  '{"visited_on":"2025-12-31","replaces":100001,"findings":[{"item":"item-1","passed":true}'"$passes]}"
grep -q '"replaces":100001' reply.json
send kim /inspections/100002/void '{"reason":"Wrong kitchen"}'
ask sue "/reports/voided-inspections?limit=1"
grep -q '"voided_by_name":"Kim"' reply.json

send kim /premises/3000/inspections '{"visited_on":"2025-12-31","replaces":100002,"same_day":"after",
  "findings":[{"item":"item-1","passed":false}'"$passes]}"
grep -q '"carried_over":\["item-1"\]' reply.json

# None of kitchen 77's reports has been appealed.
send sue /premises/77/owner '{"owner_id":5}'
ask olga /premises/77/inspections
