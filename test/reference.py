#!/usr/bin/env python3
"""Sends 20,000 pages through the built program. A POCSAG receiver that shares no code with it
checks what it encodes, and then it has to decode that with a flipped bit in every word."""
import os
import random
import re
import subprocess

SYNC, IDLE = 0x7CD215D8, 0x7A89C197


def run(command, text, *options):
    return subprocess.run([os.environ["PROGRAM"], command, *options], input=text, text=True,
                          stdout=subprocess.PIPE, check=True).stdout


def is_codeword(word):
    rest = word >> 1
    while rest.bit_length() > 10:
        rest ^= 0x769 << (rest.bit_length() - 11)
    return rest == 0 and bin(word).count("1") % 2 == 0


def text_of(bits):
    return "".join(chr(int(c[::-1], 2)) for c in re.findall(".{7}", bits)).rstrip("\0")


def receive(words):
    assert words[:18] == [0xAAAAAAAA] * 18 and len(words[18:]) % 17 == 0 and words[-1] == IDLE
    pages, is_open = [], False
    for index, word in enumerate(words[18:]):
        assert is_codeword(word) and (word == SYNC) == (index % 17 == 0)
        if word == IDLE:
            is_open = False
        elif word >> 31:
            assert is_open
            pages[-1][1] += f"{word:032b}"[1:21]
        elif word != SYNC:
            slot = (index % 17 - 1) // 2
            pages.append([f"{(word >> 13) * 8 + slot}/{word >> 11 & 3}", ""])
            is_open = True
    return [(recipient, text_of(bits)) for recipient, bits in pages]


def pages_for(pager, pages):
    return [(to, text) for to, text in pages if to.startswith(f"{pager}/")]


def rows(table):
    return [line.split() for line in table.split("\n\n")[0].splitlines()[1:]]


rng = random.Random(1)


def made_up_page():
    text = "".join(chr(rng.randrange(33, 127)) for _ in range(rng.randrange(1, 80)))
    return f"{rng.randrange(8, 2_000_000)}/{rng.randrange(4)}", text


urgent = [made_up_page() for _ in range(10_000)]
routine = [made_up_page() for _ in range(9_999)] + [("2097151/3", "long" * 25_000)]
lines = [f"urgent {to} {text}" for to, text in urgent]
lines += [f"routine {to} {text}" for to, text in routine]
rng.shuffle(lines)
file = "\n".join(lines)

words = [int(line[:32], 2) for line in run("encode", file).splitlines()]
sent = receive(words)
assert sorted(sent[:len(urgent)]) == sorted(urgent)
assert sorted(sent[len(urgent):]) == sorted(routine)

heard = rows(run("decode", "".join(f"{word ^ 1 << rng.randrange(32):032b}" for word in words)))
assert [(row[4], row[-1]) for row in heard] == sent

# The plan and the recording agree on each page's start, airtime and address.
assert [row[:5] for row in rows(run("plan", file))] == [row[:5] for row in heard]

# With thousands of pages for a few pagers, each gets its urgent ones and then the rest, as written.
pagers = [8, 9, 16, 1_200_003, 2_007_663, 2_007_672, 2_045_055, 2_045_064, 2_097_151]
busy = [(rng.choice(["urgent", "routine"]), f"{rng.choice(pagers)}/{rng.randrange(4)}",
         f"{number} #{'x' * rng.randrange(40)}") for number in range(5_000)]
file = "\n".join(" ".join(page) for page in busy)
recording = run("encode", file)
sent = receive([int(line[:32], 2) for line in recording.splitlines()])
written = [page[1:] for page in sorted(busy, key=lambda page: page[0] == "routine")]
for pager in pagers:
    assert pages_for(pager, sent) == pages_for(pager, written)

# With --first, pager 16 also leads each priority, though 8 shares its slot. The plan shows the same.
recording = run("encode", file, "--first", "16")
sent = receive([int(line[:32], 2) for line in recording.splitlines()])
for pager in pagers:
    assert pages_for(pager, sent) == pages_for(pager, written)
priorities = {(to, text): priority for priority, to, text in busy}
ranks = [(priorities[to, text] == "routine", not to.startswith("16/")) for to, text in sent]
assert len(sent) == len(busy) and ranks == sorted(ranks)
planned = rows(run("plan", file, "--first", "16"))
assert [row[:5] for row in planned] == [row[:5] for row in rows(run("decode", recording))]
