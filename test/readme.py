#!/usr/bin/env python3
"""Runs README.md's examples as they're shown, on the built program, $PROGRAM.

Its sh blocks run in one shell, and each text block has to be in what the sh block before it printed.
"""
import os
import re
import shutil
import subprocess
from pathlib import Path

project = Path(__file__).resolve().parent.parent
shutil.copytree(project / "example", "example")
os.mkdir("out")
os.symlink(os.environ["PROGRAM"], "out/wagestep")

blocks = re.findall(r"^```(sh|text)\n(.*?)^```$", (project / "README.md").read_text("utf-8"), re.M | re.S)
assert {kind for kind, _ in blocks} == {"sh", "text"}

script = "echo END OF BLOCK\n".join(body for kind, body in blocks if kind == "sh")
shell = subprocess.run(["sh", "-euc", script], env={**os.environ, "TMPDIR": os.getcwd()},
                       check=True, stdout=subprocess.PIPE, text=True)

outputs = iter(shell.stdout.split("END OF BLOCK\n"))
for kind, body in blocks:
    if kind == "sh":
        printed = next(outputs)
    else:
        assert body in printed, f"README.md shows:\n{body}\nbut the program printed:\n{printed}"
