#!/usr/bin/env python3
# A month in 1,000 rooms has to be quick whatever the bounds, and gain as much as when it was slow.
from offices import month
from program import quick_report

site = month()
assert len(quick_report(site)["gained"]) >= 61
assert quick_report(site, "--max-chain", "0", "--max-tries", "0")["gained"] == []
