#!/usr/bin/env python3
"""Checks that editors and readers can still get at a live blog of 700 versions.

Usage: slow/blog.py PROGRAM
"""
import string
import sys
import tempfile

from archive import Client, rng, start

VERSIONS = 700
SHORT_WORDS = ["".join(rng.choices(string.ascii_lowercase, k=3 + (n % 6 == 0))) for n in range(9000)]


def entry(words):
    return " ".join(rng.choices(SHORT_WORDS, k=words)) + "."


def promptly(client, what, *request):
    client.connection.close()  # The server may have dropped it for being idle.
    client.times.clear()
    reply = client.call(*request)
    assert client.times[0] < 10_000, (what, client.times[0])
    client.report(what)
    return reply


def labels(story):
    return [(each["id"], each["kind"], each.get("source")) for each in story["versions"]]


def updates(ids):
    return [(ids[0], "original", None)] + [(new, "update", old) for old, new in zip(ids, ids[1:])]


def check_blog(editor, reader):
    for title in ["coast", "hill"]:
        editor.call("POST", "/titles", {"id": title, "name": title})
    reader.call("PUT", "/subscriptions/coast")
    other = editor.post("coast", [entry(60), entry(60)])["id"]
    text, ids = [entry(60), entry(60)], []
    for _ in range(VERSIONS):
        text = [entry(38)] + text
        ids.append(editor.post("coast", text)["id"])
    editor.report(f"posting {VERSIONS} versions")

    listed = promptly(editor, "listing the stories", "GET", "/stories")["stories"]
    assert [labels(story) for story in listed] == [updates(ids), updates([other])]
    assert promptly(editor, "fetching the blog", "GET", f"/stories/{ids[0]}") == listed[0]
    apart = promptly(editor, "separating two versions", "POST", "/separations", {"a": ids[0], "b": ids[1]})
    assert (labels(apart["a"]), labels(apart["b"])) == (updates(ids[:1]), updates(ids[1:]))
    assert promptly(editor, "joining two", "POST", "/joins", {"a": ids[1], "b": ids[-1]}) == apart["b"]

    reader.connection.close()
    for article in ids[:-1]:
        reader.call("PUT", f"/reads/{article}")
    card = promptly(reader, "the feed of someone who has kept up", "GET", "/feed")["cards"][0]
    assert card["paragraphs"] == [{"position": 0, "text": text[0]}]

    # Each of these has to be told from a late reprint, for every one of coast's versions.
    reworded = text[:-10] + ["re" + each for each in text[-10:]]
    editor.connection.close()
    newcomer = Client("/join", "bob")
    for title in ["coast", "hill"]:
        newcomer.call("PUT", f"/subscriptions/{title}")
    newcomer.call("PUT", f"/reads/{editor.post('hill', reworded)['id']}")
    cards = promptly(newcomer, "the feed of someone who read hill's rewording", "GET", "/feed")["cards"]
    assert [card["article"] for card in cards] == [ids[0], other]


with tempfile.TemporaryDirectory() as data:
    server = start(sys.argv[1], data)
    try:
        check_blog(Client("/login", "chief"), Client("/join", "ann"))
    finally:
        server.kill()
        server.wait()
