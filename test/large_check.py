#!/usr/bin/env python3
"""Checks 100,000 pages for one pager with the built program: whole, backward and all damaged."""
import os
import re
import subprocess

from timing import timed_run

COUNT = 100_000
MAX_CPU_SECONDS = 15  # Each takes a second or so. Comparing every pair of pages would take minutes.


def encode(texts):
    return subprocess.run([os.environ["PROGRAM"], "encode"], input=file_of(texts),
                          stdout=subprocess.PIPE, check=True).stdout


def file_of(texts):
    return "".join(f"urgent 8/1 {text}\n" for text in texts).encode()


def cut_off(recording):
    """Puts a dropout on every idle word, so that no page is heard to end."""
    return re.sub(rb"(?m)^[01]{32}(?=  # slot . idle)", b"0" * 32, recording)


def expect(texts, recording, code, repeats, verdict):
    with open("pages", "wb") as file:
        file.write(file_of(texts))
    exit_code, lines = timed_run(["check", "pages"], recording, MAX_CPU_SECONDS, timeout=120)
    assert (exit_code, lines[-1]) == (code, verdict)
    assert len(lines) == COUNT + repeats + 3
    assert sum(line.count(" repeat ") for line in lines) == repeats


ALL_ARRIVED = "PASS: 100,000 of 100,000 arrived, 0 too early, 0 damaged, 0 missing, 0 unexpected."
ALL_DAMAGED = "FAIL: 0 of 100,000 arrived, 0 too early, 100,000 damaged, 0 missing, 0 unexpected."
BACKWARD = "FAIL: 1 of 100,000 arrived, 99,999 too early, 0 damaged, 0 missing, 0 unexpected."

numbered = [f"Chimney fire, {number:06} Mill Rd" for number in range(COUNT)]
expect(numbered, encode(numbered), 0, 0, ALL_ARRIVED)
backward = encode(reversed(numbered))
expect(numbered, backward, 1, 0, BACKWARD)
expect(numbered, cut_off(backward), 1, 0, ALL_DAMAGED)

# Every heard page fits every written one, and they're cut at every length. None is empty, since
# the next address would follow it in the same slot, and it would be ok.
text = "Chimney fire, 14 Mill Rd, by the bridge"
beginnings = [text[:1 + number % len(text)] for number in range(COUNT + 5_000)]
expect([text] * COUNT, cut_off(encode(beginnings)), 1, 5_000, ALL_DAMAGED)
