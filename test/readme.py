#!/usr/bin/env python3
"""Follows the example in README.md, and checks that each command prints what's shown there."""
import re
import subprocess

from server import CONSOLE, PROBES, PROJECT, running


def examples():
    """Each command with its `$` or `>`, and the lines that are shown under it."""
    with open(f"{PROJECT}/README.md", encoding="utf-8") as readme:
        found = re.findall(r"^    ([$>]) (.*)\n((?:    [^$>].*\n)*)", readme.read(), re.MULTILINE)
    return [(prompt, command, [line[4:] for line in shown.splitlines()]) for prompt, command, shown in found]


def pattern(shown):
    """`...` stands for the rest of a line, or by itself for any lines."""
    lines = [".*".join(map(re.escape, line.split("..."))) if line != "..." else "(?s:.*)" for line in shown]
    return "\n".join(lines)


def run_in_shell(command):
    ports = {"7400": str(PROBES), "7401": str(CONSOLE)}
    program, *words = command.split()
    words = [ports.get(word, word) for word in words]
    return subprocess.check_output([f"{PROJECT}/{program}", *words], text=True).splitlines()


with running() as server:
    assert any(command == "finish" for _, command, _ in examples()), "the example wasn't found"
    for prompt, command, shown in examples():
        printed = "\n".join(server.exchange(command) if prompt == ">" else run_in_shell(command))
        assert re.fullmatch(pattern(shown), printed), f"{command} printed:\n{printed}"
