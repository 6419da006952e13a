"""Runs the built program, $PROGRAM, for the scripts in this folder. It isn't a script itself."""
import json
import os
import subprocess
import sys
import tempfile
import time

SCALE = int(os.environ.get("SCALE", "1"))


def output(name, master, store, *flags, exit_code=1, **files):
    """Returns what the program prints. Each of `files` is the text for the option of that name."""
    command = [os.path.abspath(os.environ["PROGRAM"]), "master", "store", *flags]
    for option in files:
        command += [f"--{option}", option]

    with tempfile.TemporaryDirectory(dir=".") as folder:
        for path, text in {"master": master, "store": store, **files}.items():
            with open(os.path.join(folder, path), "w", encoding="utf-8") as file:
                file.write(text)

        # Each run takes a second or two. Work that's quadratic would take hours.
        start = time.time()
        run = subprocess.run(command, cwd=folder, capture_output=True, timeout=120 * SCALE)
        print(f"{name}: {time.time() - start:.1f} s", flush=True)

    assert run.returncode == exit_code, (name, run.returncode, run.stderr)
    return run.stdout.decode("utf-8")


def check(name, master, store, **options):
    """Returns the JSON report."""
    return json.loads(output(name, master, store, "--json", **options))


def size_of(finding):
    return (finding.get("master") or finding["store"])["characters"]


def run_scenarios(*scenarios):
    """Runs the scenarios that the command line names, or else all of them."""
    by_name = {scenario.__name__: scenario for scenario in scenarios}
    names = sys.argv[1:] or list(by_name)
    if not set(names) <= set(by_name):
        sys.exit("The scenarios are: " + ", ".join(by_name))
    for name in names:
        by_name[name]()
