#!/usr/bin/env python3
# A holder that someone made first loses the ACL by which they could read it.
import errno, os, struct, subprocess

HOLDER, ACL = "hall/Leaving Soon/Accounts", "system.posix_acl_access"

def run(command, *more):
    subprocess.run([os.environ["PROGRAM"], command, "hall", *more], check=True)

os.makedirs("hall/Accounts")
open("hall/Accounts/wages", "w").close()
os.utime("hall/Accounts/wages", (1e9, 1e9))
os.chmod("hall/Accounts", 0o750)
run("setup")
run("split", "Accounts")

# Each entry is a kind, its rights and whose they are. The second lets user 1234 read the holder.
os.makedirs(f"{HOLDER}/.keep")
entries = [(1, 7, -1), (2, 5, 1234), (4, 5, -1), (16, 5, -1), (32, 0, -1)]
try:
    os.setxattr(HOLDER, ACL, b"\2\0\0\0" + b"".join(struct.pack("<HHi", *e) for e in entries))
except OSError as error:
    assert error.errno in (errno.ENOTSUP, errno.EINVAL)  # This disk can't keep that ACL.

run("tidy")
assert os.path.exists(f"{HOLDER}/wages") and ACL not in os.listxattr(HOLDER)
assert os.stat(HOLDER).st_mode & 0o757 == 0o750
