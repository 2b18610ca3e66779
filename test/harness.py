"""Runs the built program for the scripts, which get its path in PROGRAM and a free port in PORT."""
import contextlib
import os
import re
import resource
import subprocess
import time

PROGRAM = os.environ["PROGRAM"]
PORT = int(os.environ["PORT"])
TOKEN = "a-token-that-is-only-for-tests"
READER_TOKEN = "a-reader-token-that-is-only-for-tests"
ENV = {**os.environ, "TOKENS": f"acme:{TOKEN},reader/kitchen:{READER_TOKEN}"}


@contextlib.contextmanager
def server(max_files=None, options=()):
    """Serves the folder data/, and is killed without warning at the end."""
    def limit():
        if max_files:
            resource.setrlimit(resource.RLIMIT_NOFILE, (max_files, max_files))

    command = [PROGRAM, "serve", "--listen", f"127.0.0.1:{PORT}", *options]
    with subprocess.Popen(command, env=ENV, stdout=subprocess.PIPE, preexec_fn=limit) as process:
        try:
            assert process.stdout.readline().startswith(b"listening")
            yield process
        finally:
            process.kill()


def start(command, *arguments, port=PORT, token=TOKEN):
    words = [PROGRAM, command, "acme", *arguments, "--server", f"127.0.0.1:{port}"]
    return subprocess.Popen(words, env={**ENV, "TOKEN": token}, stdout=subprocess.PIPE)


def run(command, *arguments):
    client = start(command, *arguments)
    output, _ = client.communicate()
    assert client.returncode == 0
    return output


def write_sheet(rows):
    with open("sheet.csv", "w") as file:
        file.writelines(",".join(row) + "\n" for row in rows)


def publish():
    """Sends sheet.csv, and checks that it reads back. Returns the cells and bytes that it took."""
    started = time.monotonic()
    receipt = run("send", "sheet.csv").decode().splitlines()[1]
    print(f"{receipt}, in {time.monotonic() - started:.1f} s", flush=True)
    with open("sheet.csv", "rb") as file:
        assert run("fetch") == file.read()

    cells, _, exchanged = map(int, re.findall(r"\d+", receipt))
    return cells, exchanged


def count_changes(*options):
    """Returns how many lines of each kind the change list has."""
    counts = {}
    with start("changes", *options) as client:
        client.stdout.readline()
        for line in client.stdout:
            kind = line[:line.index(b",")].decode()
            counts[kind] = counts.get(kind, 0) + 1

    assert client.returncode == 0
    return counts


def kept_versions():
    return [int(line.split(b",")[0]) for line in run("history").splitlines()[1:]]


def report_usage(process):
    """Prints the server's peak memory, where the system shows it. Returns the size of its data."""
    with contextlib.suppress(FileNotFoundError), open(f"/proc/{process.pid}/status") as status:
        print("peak memory:", re.search(r"VmHWM:\s*(.*)", status.read())[1])

    size = 0
    for entry in os.scandir("data"):
        with contextlib.suppress(FileNotFoundError):  # The server may be rewriting its log.
            size += entry.stat().st_size
    print(f"data: {size:,} bytes", flush=True)
    return size
