#!/usr/bin/env python3
# Offices that are full of one-room series have to be quick, and gain as much as when they were slow.
# So do reruns from their own reports.
import json

from offices import series_year, term
from program import announce, quick_report

for office, meetings, gains, now in [
    (series_year(), 104_432, 1_937, "2027-01-06T09:15"),
    (term(), 86_880, 2_445, "2027-01-01T09:00"),
]:
    report = quick_report(office)
    assert len(report["meetings"]) == meetings and len(report["gained"]) >= gains
    quick_report(office, *announce(json.dumps(report)), "--now", now)
