#!/usr/bin/env python3
# Opens the stitched pictures of bed quilts in librsvg, which limits how much XML it holds at once.
import ctypes
import os
import subprocess
import sys
from pathlib import Path

try:
    rsvg = ctypes.CDLL("librsvg-2.so.2")
except OSError:
    Path(os.environ["SKIP_FILE"]).write_text("librsvg isn't installed")
    sys.exit()

rsvg.rsvg_handle_new_from_file.restype = ctypes.c_void_p


def check_opens(name, rows, *options):
    command = [os.environ["PROGRAM"], "-", "-o", "quilt.svg", "--stitches", "quilt.dst", *options]
    subprocess.run(command, input="\n".join(rows), text=True, check=True)
    handle = rsvg.rsvg_handle_new_from_file(b"quilt.svg", None)
    assert handle, f"librsvg can't open {name}"
    rsvg.g_object_unref(ctypes.c_void_p(handle))


check_opens("a dark quilt", ["#" * 210] * 210)
check_opens("two dark halves", ["#" * 119 + "." + "#" * 119] * 240)

# The largest quilt that has to open is cut into patches, from one long line to 10,000 short ones.
# Many lines of one size can be as hard to open as a long one.
for width, height, options in [
    (300, 300, []),
    (99, 99, ["-s", "stripes"]),
    (9, 300, []),
    (29, 29, ["-s", "wander", "--lock", "10"]),
    (2, 2, ["--lock", "10"]),
]:
    row = (("#" * width + ".") * 100)[:300]
    rows = (([row] * height + [""]) * 100)[:300]
    check_opens(f"patches of {width} by {height}", rows, *options)
