#!/usr/bin/env python3
"""Plays whole races through pipes, knowing only what the screen shows."""
import os
import re
import subprocess


def number(text):
    return int(text.replace(",", ""))


def choose(screen):
    if "(next, standings, quit)" in screen:
        return "next"

    height = number(re.search(r"^== \S+ \| (\S+) m", screen, re.M)[1])
    for speed in ["fast", "cruise", "slow"]:
        spare = re.search(speed + r" reachable \(\+(\S+) m", screen)
        if spare and number(spare[1]) >= 100:
            return "home " + speed

    here = re.search(r"circling gives (\S+) m/s", screen)
    if here and height < 1200 and float(here[1]) > max(0, (height - 450) / 300):
        return "circle 3"

    rows = re.findall(r"^([a-z])(?: via \d)? +(\d+) +\+(\d+) +(\S+) m +(\S+)\?", screen, re.M)
    if not rows:
        return "course slow"

    def worth(row):
        _, km, detour, arrival, climb = row
        return float(climb) - 0.4 * int(detour) - 0.02 * int(km) - max(0, 500 - number(arrival)) / 150

    return f"go {max(rows, key=worth)[0]} {'cruise' if height > 550 else 'slow'}"


def play(day, *options):
    """Returns the whole conversation. It would hang if a prompt were held back in a buffer."""
    command = [os.environ["PROGRAM"], "--day", str(day), *options]
    with subprocess.Popen(command, stdin=subprocess.PIPE, stdout=subprocess.PIPE, text=True) as game:
        transcript, screen = "", ""
        for line in game.stdout:
            screen += line
            if line.startswith("Your order?"):
                order = choose(screen)
                transcript, screen = f"{transcript}{screen}> {order}\n", ""
                print(order, file=game.stdin, flush=True)

    assert game.returncode == 0, day
    return transcript + screen


if __name__ == "__main__":
    finishes = wins = 0
    for day in range(30):
        transcript = play(day)
        assert "BELIEF AND TRUTH" in transcript, day
        finishes += "You cross the line" in transcript
        wins += "\n1  You " in transcript

    # A sensible pilot usually gets home, and wins sometimes but not mostly.
    print(f"finished {finishes} and won {wins} of 30")
    assert finishes >= 20 and 1 <= wins <= 15

    contest = play(0, "--contest", "10")
    assert re.findall(r"This is day (\d+) of 10", contest) == [str(day) for day in range(1, 11)]
    assert re.search(r"(wins? the contest|share first place)\.\n$", contest)
