#!/usr/bin/env python3
# Offices that are full of one-room series have to be quick, and gain as much as when they were slow.
# So do reruns from their own reports.
import json

from offices import run, term, year

for office, meetings, gains, now in [
    (year(), 104_432, 1_937, "2027-01-06T09:15"),
    (term(), 86_880, 2_445, "2027-01-01T09:00"),
]:
    report = run(office)
    assert len(report["meetings"]) == meetings and len(report["gained"]) >= gains
    with open("told.json", "w") as told:
        json.dump(report, told)
    run(office, "--from", "told.json", "--now", now)
