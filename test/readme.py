#!/usr/bin/env python3
"""The example in README.md runs as it's shown, and gives the answers that are shown."""
import json
import os
import pathlib
import re
import subprocess

from service import ADMIN, PORTS, day, serving

SHOWN_DATES = {"2027-01-07": day(0), "2027-01-12": day(5)}
END = "(end of block)"

readme = (pathlib.Path(__file__).parent.parent / "README.md").read_text()
blocks = re.findall(r"^```(sh|json)\n(.*?)^```$", readme, re.MULTILINE | re.DOTALL)
script = "".join(f"{text}echo '{END}'\n" for kind, text in blocks if kind == "sh")

with serving():
    printed = subprocess.run(
        ["bash", "-e", "-c", script.replace(":8080", f":{PORTS[0]}")],
        env={**os.environ, "ADMIN_TOKEN": ADMIN}, check=True, stdout=subprocess.PIPE, text=True,
    ).stdout

assert '"error"' not in printed, printed
outputs = iter(printed.split(END))
assert any(kind == "json" for kind, _ in blocks), "no answers are shown"

# An answer is that of the last call before it.
for kind, text in blocks:
    if kind == "sh":
        answer = next(outputs).strip().splitlines()[-1]
    else:
        shown = re.sub("|".join(SHOWN_DATES), lambda date: SHOWN_DATES[date.group()], text)
        assert json.loads(answer, parse_float=str) == json.loads(shown, parse_float=str), answer
