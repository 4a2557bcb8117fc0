#!/usr/bin/env python3
"""Runs README.md's examples in turn on the built program, $PROGRAM. It starts in an empty folder."""
import os
import pathlib
import re
import subprocess

readme = (pathlib.Path(__file__).parent.parent / "README.md").read_text()
blocks = re.findall(r"^```(\w*)\n(.*?)^```$", readme, re.MULTILINE | re.DOTALL)
assert blocks[0][1].startswith("stet release"), "The first block builds, and is skipped here."

os.mkdir("commands")
os.symlink(os.environ["PROGRAM"], "commands/playorder")
env = {**os.environ, "PATH": os.path.abspath("commands") + os.pathsep + os.environ["PATH"]}

# A text block is what the commands before it print. Commands that have none must succeed.
compared = 0
for (kind, commands), (next_kind, shown) in zip(blocks[1:], blocks[2:] + [("", "")]):
    if kind != "sh":
        continue
    result = subprocess.run(commands, shell=True, env=env, capture_output=True, text=True)
    assert result.stderr == "", result
    if next_kind == "text":
        assert result.stdout.strip() == shown.strip(), result
        compared += 1
    else:
        assert result.returncode == 0, result

assert compared == [kind for kind, _ in blocks].count("text") > 0
