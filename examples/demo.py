"""Plays an editor and a toy worker against a running server, and prints each job.

usage: python3 examples/demo.py PORT
"""
import json
import socket
import struct
import sys


class Client:
    def __init__(self, port):
        self.stream = socket.create_connection(("127.0.0.1", port)).makefile("rwb")

    def call(self, type, **fields):
        body = json.dumps({"type": type, **fields}).encode()
        self.stream.write(struct.pack(">I", len(body)) + body)
        self.stream.flush()
        (size,) = struct.unpack(">I", self.stream.read(4))
        return json.loads(self.stream.read(size))


def roman(page):
    return "x" * (page // 10) + ["", "i", "ii", "iii", "iv", "v", "vi", "vii", "viii", "ix"][page % 10]


def typeset(job):
    """A page holds 10 characters. <name> marks a passage, and [name] prints its page."""
    text, passages = "", {}
    for word in job["source"].split():
        if word[0] == "<":
            passages[word[1:-1]] = job["start"] + len(text) // 10
        elif word[0] == "[":
            page = job["references"][word[1:-1]]
            text += "?" if page is None else roman(page)
        else:
            text += word
    return {"length": (len(text) + 9) // 10, "passages": passages}


def do_job(worker):
    job = worker.call("next")
    result = typeset(job)
    worker.call("report", job=job["job"], **result)

    given = [f"start {job['start']}"]
    given += [f"{name} on {page or '?'}" for name, page in job["references"].items()]
    found = [f"length {result['length']}"]
    found += [f"{name} on {page}" for name, page in result["passages"].items()]
    return f"{job['chapter']:8} {', '.join(given):22} -> {', '.join(found)}"


def describe(ending):
    if ending["type"] == "flipping":
        return f"flipping after {ending['passes']} passes: {', '.join(ending['chapters'])}"
    starts = [f"{chapter['name']} starts on {chapter['start']}" for chapter in ending["chapters"]]
    return f"finished after {ending['passes']} passes: {', '.join(starts)}"


def paginate(editor, worker, book, first_page):
    editor.call("submit", book=book, first_page=first_page, chapters=[
        {"name": "preface", "source": "Turn to p. [storm]", "cites": ["storm"]},
        {"name": "story", "source": "<storm> It rained all night.", "passages": ["storm"]},
    ])
    print(f"{book}, from page {first_page}")
    while (status := editor.call("status", book=book))["type"] == "working":
        print(f"  pass {status['pass']}  {do_job(worker)}")
    print(f"  {describe(status)}")
    editor.call("remove", book=book)


if __name__ == "__main__":
    port = int(sys.argv[1])
    editor, worker = Client(port), Client(port)
    paginate(editor, worker, "steady", first_page=6)
    # "viii" pushes the storm to page ix, and "ix" lets it back to page viii.
    paginate(editor, worker, "restless", first_page=7)
