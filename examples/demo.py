"""Plays an editor and three toy workers against a running server.

usage: python3 examples/demo.py PORT
"""
import json
import socket
import struct
import sys
import threading


class Client:
    def __init__(self, port):
        self.stream = socket.create_connection(("127.0.0.1", port)).makefile("rwb")

    def call(self, type, **fields):
        body = json.dumps({"type": type, **fields}).encode()
        self.stream.write(struct.pack(">I", len(body)) + body)
        self.stream.flush()
        (size,) = struct.unpack(">I", self.stream.read(4))
        return json.loads(self.stream.read(size))


def roman(page):
    return "x" * (page // 10) + ["", "i", "ii", "iii", "iv", "v", "vi", "vii", "viii", "ix"][page % 10]


def typeset(job):
    """A page holds 10 characters. <name> marks a passage, and [name] prints its page."""
    text, passages = "", {}
    for word in job["source"].split():
        if word[0] == "<":
            passages[word[1:-1]] = job["start"] + len(text) // 10
        elif word[0] == "[":
            page = job["references"][word[1:-1]]
            text += "?" if page is None else roman(page)
        else:
            text += word
    return {"length": (len(text) + 9) // 10, "passages": passages}


def work(port):
    worker = Client(port)
    while True:
        job = worker.call("next")
        if job["type"] == "job":
            worker.call("report", job=job["job"], **typeset(job))


def paginate(editor, book, first_page):
    editor.call("submit", book=book, first_page=first_page, chapters=[
        {"name": "preface", "source": "Turn to p. [storm]", "cites": ["storm"]},
        {"name": "story", "source": "<storm> It rained all night.", "passages": ["storm"]},
    ])
    while (status := editor.call("wait", book=book))["type"] == "working":
        pass
    editor.call("remove", book=book)
    print(json.dumps(status))


if __name__ == "__main__":
    port = int(sys.argv[1])
    for _ in range(3):
        threading.Thread(target=work, args=(port,), daemon=True).start()
    editor = Client(port)
    paginate(editor, "steady", first_page=6)
    # "viii" pushes the storm to page ix, and "ix" lets it back to page viii.
    paginate(editor, "restless", first_page=7)
