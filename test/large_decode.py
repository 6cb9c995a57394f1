#!/usr/bin/env python3
"""Times the built program on long, contrived recordings."""
import itertools

from timing import timed_run

MAX_CPU_SECONDS = 10  # Each takes under a second. Searching ahead from every batch takes minutes.

SYNC = f"{0x7CD215D8:032b}"
WORN_SYNC = f"{0x7CD215D8 ^ 3:032b}"  # This only counts where a sync word is due.
IDLE = f"{0x7A89C197:032b}"
ADDRESS = f"{0x493E0D1F:032b}"
TEXT = f"{0xD177CEAE:032b}"
DROPOUT = "0" * 32
PREAMBLE = "10" * 16


def run(arguments, recording):
    return timed_run(arguments, recording.encode(), MAX_CPU_SECONDS, timeout=60)


with open("pages", "w") as file:
    file.write("urgent 1200000 Fire\n")

# Every batch is out of step, and no readable sync word follows the first.
out_of_step = SYNC + ((IDLE * 16)[1:] + "0" + WORN_SYNC) * 8_000
code, lines = run(["decode"], out_of_step)
assert code == 1 and sum("bad length" in line for line in lines) == 8_001
assert lines[-2:] == ["0 pages heard, 0 ok, in 3626693.3 ms at 1200 baud.",
                      "0 bits repaired, 136,000 words unreadable."]
code, lines = run(["check", "pages"], out_of_step)
assert code == 1
assert lines[-1] == "FAIL: 0 of 1 arrived, 0 too early, 0 damaged, 1 missing, 0 unexpected."

HOUR = 1200 * 3600


def filled(piece, bits):
    return piece * (bits // len(piece))


# An hour of each kind of word, with either sync word, in step or not, and in whole or short batches.
for sync, word, shift, count in itertools.product(
        [SYNC, WORN_SYNC], [IDLE, ADDRESS, TEXT, DROPOUT, PREAMBLE, SYNC], [0, 1], [16, 1]):
    batch = (word * count)[shift:] + "0" * shift + sync
    code, lines = run(["decode"], SYNC + filled(batch, HOUR))
    assert code == 1 and lines[-1].endswith(" unreadable.")

# One very long text, with an address or without, and then a great many rows.
for lead in [ADDRESS, DROPOUT]:
    long_text = SYNC + lead + TEXT * 15 + filled(SYNC + TEXT * 16, HOUR)
    code, lines = run(["decode"], long_text + filled(SYNC + (TEXT + DROPOUT) * 8, HOUR))
    assert code == 1 and len(lines) > 100_000
