#!/usr/bin/env python3
"""No order or page may take longer because the flight has been long."""
import os
import subprocess

# On day 3 this goes round and round, since a has a strong thermal.
LAP = "go b\ngo a\nclimb\ncircle 2\ndirect b\n\ndirect a\nclimb\nslow\ncruise\nguess z 1\nlog\nclouds\nmarks\nmap\nwhat\n"


def processor_seconds(laps):
    before = os.times()
    game = subprocess.run(
        [os.environ["PROGRAM"], "--day", "3"],
        input=f"go a\nclimb\n{LAP * laps}".encode(),
        stdout=subprocess.PIPE,
        check=True,
    )
    assert b"You give up, 75 km from the finish" in game.stdout
    after = os.times()
    return after.children_user + after.children_system - before.children_user - before.children_system


short, long = processor_seconds(1000), processor_seconds(10_000)
print(f"ten times the orders took {long / short:.0f} times as long")
assert long < 25 * short
