#!/usr/bin/env python3
"""Lists a full page of accounts that each have a duty in every town of Austria, and closes one."""
from harness.postgres import psql
from harness.server import ADMIN, call, serving

TOWNS = 2100
PAGE = 100

with serving():
    psql(f"""
        insert into town (name) select n from generate_series(1, {TOWNS}) n;
        insert into account (name, role) select n, 'member' from generate_series(1, 100000) n;
        insert into membership
        select town.id, account.id, 'engineer' from town, account where account.id <= {PAGE}""")

    call(ADMIN, "POST", "/accounts/2/token")
    call(ADMIN, "DELETE", "/accounts/2")
    call(ADMIN, "PUT", "/towns/1/members/3", {"duty": "engineer"})

    everywhere = [{"town": town, "duty": "engineer"} for town in range(1, TOWNS + 1)]
    items = call(ADMIN, "GET", "/accounts")["items"]
    assert [each["duties"] for each in items] == [everywhere, []] + [everywhere] * (PAGE - 2)
