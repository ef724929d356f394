#!/usr/bin/env python3
"""Takes 2,000 documents through four rounds of review, with the built program."""
import hashlib
import os
import subprocess
import time
from pathlib import Path

NUMBERS = [f"DOC-{n:04}" for n in range(2000)]


def submittals(day, *arguments):
    started = time.monotonic()
    command = [os.environ["PROGRAM"], *arguments, "--today", f"2021-03-{day:02}"]
    output = subprocess.run(command, check=True, stdout=subprocess.PIPE, encoding="utf-8").stdout
    print(f"{arguments[0]}: {time.monotonic() - started:.2f} s")
    return output


def write(name, heading, rows):
    Path("p", name).write_text("\n".join([heading, *rows]))


os.makedirs("p/reviews")
write("project.csv", "project,supplier,customer", ["Large,Us,Them"])
write("steps.csv", "step,start,document,go_ahead",
      [f"Step {step},2021-06-01,{n},yes" for step in range(200) for n in NUMBERS[step % 40::40]])

answers = []
for revision in range(1, 5):
    day = revision * 5
    write("documents.csv", "document,title,revision,file",
          [f"{n},Part,{revision},{n}.pdf" for n in NUMBERS])
    write("answers.csv", "document,revision,comment_no,answer", answers)
    for n in NUMBERS:
        Path(f"p/{n}.pdf").write_text(f"{n} {revision}")
    big = bytes([revision]) * 20_000_000
    Path("p/DOC-0000.pdf").write_bytes(big)

    report = submittals(day, "run", "p")
    assert report.startswith(f"Issued T-000{revision}.")
    assert report.count("conditional" if revision == 3 else "BLOCKED") == 200
    assert report.count("in force") == (len(NUMBERS) if revision == 3 else 0)
    assert report.count("REVOKED") == (len(NUMBERS) if revision == 4 else 0)
    bundle = Path(f"p/issued/T-000{revision}")
    assert len(os.listdir(bundle / "files")) == len(NUMBERS)
    assert (bundle / "files/DOC-0000.pdf").read_bytes() == big
    assert hashlib.sha256(big).hexdigest() in (bundle / "cover.html").read_text()

    verdict = ["rejected", "conditional", "rejected", "approved"][revision - 1]
    comments = [(n, comment) for n in NUMBERS for comment in range(5)]
    write(f"reviews/{revision}.csv", "document,revision,returned,verdict,comment_no,comment",
          [f"{n},{revision},{day + 3}.3.2021,{verdict},{comment},Why?" for n, comment in comments])
    answers += [f"{n},{revision},{comment},Because" for n, comment in comments]

assert submittals(30, "report", "p").count("released") == 200
assert "12 by the customer, 6 by the supplier" in submittals(30, "history", "p", "DOC-1999")
assert submittals(30, "cover", "p", "1") == Path("p/issued/T-0001/cover.html").read_text()

# Each bundle went out two days late, and the sheet says so once for each of its documents.
write("dispatches.csv", "transmittal,sent,document",
      [f"{bundle},{bundle * 5 + 2}.3.2021,{n}" for bundle in range(1, 5) for n in NUMBERS])
assert submittals(30, "run", "p").count("released") == 200
assert "4 by the customer, 12 by the supplier" in submittals(30, "history", "p", "DOC-1999")

# Every go-ahead on revision 2 was really a rejection. The correction stays, and moves no day.
before = submittals(30, "report", "p")
mistyped = Path("p/reviews/2.csv")
mistyped.write_text(mistyped.read_text().replace("conditional", "rejected"))
assert submittals(30, "run", "p", *[f"--reread={n}" for n in NUMBERS]).endswith(before)
assert submittals(30, "history", "p", "DOC-1999").count("rejected") == 3
