#!/usr/bin/env python3
"""Runs each example in README.md, and checks that it prints the report that's shown below it."""
import os
import re
import subprocess

project = os.path.dirname(os.path.dirname(os.path.abspath(__file__)))
os.symlink(f"{project}/example", "example")
os.makedirs("tmp", exist_ok=True)
os.symlink(os.environ["PROGRAM"], "tmp/cleanpages")

readme = open(f"{project}/README.md").read()
examples = re.findall(r"^(    python3 .*?)\n\n```\n(.*?)```", readme, re.MULTILINE | re.DOTALL)
assert len(examples) == 2
for commands, report in examples:
    run = subprocess.run(["sh", "-ec", commands], check=True, stdout=subprocess.PIPE, text=True)
    assert run.stdout == report, run.stdout
