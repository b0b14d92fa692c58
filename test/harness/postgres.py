"""Goes to the database directly, to fill it and to see what the server had it do."""
import collections
import os
import subprocess
import time

_TOWN_TABLES = ["junction", "plan", "street", "link", "approved_light"]

Reads = collections.namedtuple("Reads", ["rows", "index_pages"])


def psql(statements):
    command = ["psql", os.environ["DATABASE_URL"], "-XAtq", "-c", statements]
    return subprocess.run(command, check=True, stdout=subprocess.PIPE, text=True).stdout


def empty_database():
    psql("set client_min_messages = warning; drop schema public cascade; create schema public")


def freeze_statistics():
    """Has Postgres count the rows that there are now, and none that are added later."""
    psql("".join(f"alter table {name} set (autovacuum_enabled = false);" for name in _TOWN_TABLES))
    psql(f"analyze {', '.join(_TOWN_TABLES)}")


def reads():
    """What Postgres has read so far. Unlike seconds, that doesn't depend on the machine's speed."""
    return Reads(*_counts("""
        select (select sum(seq_tup_read) from pg_stat_user_tables)
            + (select sum(idx_tup_read) from pg_stat_user_indexes),
          (select sum(idx_blks_read + idx_blks_hit) from pg_statio_user_indexes)"""))


def deadlocks():
    return _counts("select deadlocks from pg_stat_database where datname = current_database()")[0]


def _counts(query):
    time.sleep(1)  # A session reports its counts as it ends.
    return [int(count) for count in psql(query).split("|")]
