#!/usr/bin/env python3
# Checks that each example in README.md runs as shown, and prints the lines that follow it.
import os
import re
import shutil
import subprocess
from pathlib import Path

project = Path(__file__).resolve().parent.parent
shutil.copytree(project / "sample", "sample")
os.mkdir("tmp")
os.symlink(os.environ["PROGRAM"], "tmp/banner")

readme = (project / "README.md").read_text(encoding="utf-8").replace("\\\n", "")
examples = re.findall(r"^    \$ (.*)\n((?:    .*\n)*)", readme, re.MULTILINE)
assert examples
for command, shown in examples:
    ran = subprocess.run(command, shell=True, check=True, stdout=subprocess.PIPE, text=True)
    assert ran.stdout.splitlines() == [line.strip() for line in shown.splitlines()], command
    os.remove("tmp/notice.png")
