# Runs the built program, $PROGRAM, for the scripts in this folder.
import json
import os
import subprocess

MAX_PROCESSOR_SECONDS = 30


# Gives it an office on standard input, and returns how it ended.
def run(office, *options, timeout=120):
    command, source = [os.environ["PROGRAM"], *options], json.dumps(office)
    return subprocess.run(command, input=source, text=True, capture_output=True, timeout=timeout)


# Returns what it printed, and expects it to succeed.
def printed(office, *options, timeout=120):
    ended = run(office, *options, timeout=timeout)
    assert ended.returncode == 0, (ended.returncode, ended.stderr)
    return ended.stdout


def report(office, *options, timeout=120):
    return json.loads(printed(office, "--json", *options, timeout=timeout))


# Scripts run side by side, so the limit is on the processor's time. That leaves out the old module's
# process, so there's a looser one by the clock.
def quick_report(office, *options):
    before = os.times().children_user
    answer = report(office, *options, timeout=3 * MAX_PROCESSOR_SECONDS)
    seconds = os.times().children_user - before
    assert seconds < MAX_PROCESSOR_SECONDS, seconds
    return answer


# Saves a report that was printed as JSON, and returns the options that start from it.
def announce(text):
    with open("announced.json", "w") as file:
        file.write(text)
    return ["--from", "announced.json"]
