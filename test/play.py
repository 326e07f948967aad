#!/usr/bin/env python3
"""Plays the built game through pipes, answering each report as it arrives."""
import os
import re
import signal
import subprocess


def order(crew, doubt_allowed):
    doubt = float(re.search(r"line \(±([\d.]+)\)", crew)[1])
    if "BLOCKED" in crew or "MAY FALL" in crew:
        return "line"
    if "Floods at" in crew or "FLOODED" in crew:
        inflow = int(re.search(r"(\d+) a week coming in", crew)[1])
        return "line" if inflow > 40 else "pump"
    if "suspects a fault" in crew:
        return "probe"
    return "survey" if doubt > doubt_allowed else "dig"


def answer(report, surveys):
    west, east = report.split("\nEast  ")
    left = float(re.search(r"Left to dig: (\S+)", report)[1])
    doubt_allowed = (5 if left < 300 else 10) if surveys else float("inf")
    lines = []
    if heard := re.search(r"West hears them to the (\w+), East to the (\w+)", report):
        lines = [f"steer west 1.5 {heard[1]}", f"steer east 1.5 {heard[2]}"]
    return lines + [f"{order(west, doubt_allowed)} {order(east, doubt_allowed)}"]


def play(mountain, surveys):
    command = [os.environ["PROGRAM"], "--mountain", str(mountain)]
    pipe = subprocess.PIPE
    transcript = ""
    with subprocess.Popen(command, stdin=pipe, stdout=pipe, encoding="utf-8") as game:
        for line in game.stdout:
            transcript += line
            if line == "Orders for west and east?\n":
                report = transcript[transcript.rindex("== Week"):]
                print(*answer(report, surveys), sep="\n", file=game.stdin, flush=True)
    assert game.returncode == 0, transcript
    return transcript


if __name__ == "__main__":
    signal.alarm(50)  # A report that's stuck in a buffer would leave both sides waiting.

    careful = play(7, surveys=True)
    assert re.search("HAMMERS.*BREAKTHROUGH.* 0 m dug in vain", careful, re.S), careful
    assert "PASSED" not in careful, careful

    lost = play(7, surveys=False)
    assert re.search("HAMMERS.*HAVE PASSED.*OUT OF TIME", lost, re.S), lost

    # On this mountain the crews miss narrowly enough to turn and break in from the side.
    saved = play(11, surveys=False)
    assert re.search("HAMMERS.*HAVE PASSED.*BREAKTHROUGH", saved, re.S), saved
