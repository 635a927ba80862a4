#!/usr/bin/env python3
"""Times the built server on a large archive, and checks how it groups the articles.

Usage: slow/archive.py PROGRAM [STORIES]
"""
import http.client
import itertools
import json
import os
import random
import subprocess
import sys
import tempfile
import time

PORT = int(os.environ.get("PORT", 8391))
TITLES = [f"title-{n}" for n in range(8)]
rng = random.Random(1)

# Words and stock phrases are drawn as in real prose, where a few are far commoner than the rest.
WORDS = [f"w{n:x}" for n in range(30_000)]
WEIGHTS = list(itertools.accumulate(1 / (n + 1) for n in range(len(WORDS))))


def words(count):
    return " ".join(rng.choices(WORDS, cum_weights=WEIGHTS, k=count))


PHRASES = [words(6) for _ in WORDS]


def sentence():
    stock = rng.choices(PHRASES, cum_weights=WEIGHTS)[0] if rng.random() < 0.3 else words(6)
    return f"{words(7)} {stock} {words(7)}."


def prose(paragraphs):
    return [" ".join(sentence() for _ in range(3)) for _ in range(paragraphs)]


def start(program, data):
    settings = dict(PORT=str(PORT), DATA=data, ADMIN_NAME="chief", ADMIN_PASSWORD="a long password")
    server = subprocess.Popen(
        [program], env=os.environ | settings, stdout=subprocess.PIPE, stderr=subprocess.DEVNULL
    )
    assert server.stdout.readline(), "the server didn't start"
    return server


class Client:
    def __init__(self, path, name):
        self.connection = http.client.HTTPConnection("127.0.0.1", PORT)
        self.headers = {"content-type": "application/json"}
        self.times = []
        token = self.call("POST", path, {"name": name, "password": "a long password"})["token"]
        self.headers["authorization"] = f"Bearer {token}"
        self.times.clear()

    def call(self, method, path, body=None):
        began = time.monotonic()
        self.connection.request(method, path, body and json.dumps(body), self.headers)
        response = self.connection.getresponse()
        reply = response.read()
        self.times.append((time.monotonic() - began) * 1000)
        assert response.status < 300, (method, path, response.status, reply, self.times[-1])
        return reply and json.loads(reply)

    def post(self, title, paragraphs):
        article = {"title": title, "headline": words(6), "paragraphs": paragraphs}
        return self.call("POST", "/articles", article)

    def correct(self, article, paragraphs):
        correction = {"article": article, "headline": words(6), "paragraphs": paragraphs}
        return self.call("POST", "/corrections", correction)

    def list(self, path, field):
        items, cursor = [], ""
        while cursor is not None:
            page = self.call("GET", f"{path}?limit=100&from={cursor}")
            items += page[field]
            cursor = page["next"]
        return items

    def feed(self):
        return self.list("/feed", "cards")

    def report(self, what):
        times, self.times = sorted(self.times), []
        print(f"{what}: median {times[len(times) // 2]:.0f} ms, slowest {times[-1]:.0f} ms", flush=True)


def fill_archive(editor, stories):
    """Each story has about 1,000 words, and every other one gets a reprint and an update."""
    footers = {title: prose(1) for title in TITLES}
    for number in range(stories):
        text, titles = prose(17), rng.sample(TITLES, 3)
        versions = [text, text[:4] + text[7:], prose(2) + text][: 1 + number % 2 * 2]
        posted = [editor.post(title, each + footers[title]) for title, each in zip(titles, versions)]
        assert all(reply["story"] == posted[0]["id"] for reply in posted)
    editor.report(f"posting {stories * 2} articles")


def mute_everything(reader):
    cards = reader.feed()
    articles = [each["article"] for card in cards for each in [card] + card["other_versions"]]
    reader.times.clear()
    for article in articles:
        reader.call("PUT", f"/mutes/{article}")
    reader.report(f"muting {len(articles)} articles")
    assert not reader.feed()
    reader.report("a page when everything is muted")
    assert reader.list("/mutes", "articles") == sorted(articles, reverse=True)
    reader.report("a page of 100 mutes")
    for article in articles:
        reader.call("DELETE", f"/mutes/{article}")
    reader.report("removing a mute")
    assert reader.feed() == cards
    reader.times.clear()


def read_everything(reader, stories):
    cards = reader.feed()
    assert len(cards) == stories
    reader.report("a page of 100 unread stories")
    for card in cards:
        reader.call("PUT", f"/reads/{card['article']}")
    reader.report("marking one read")
    assert not reader.feed()
    reader.report("a page when everything has been read")


def crowd_one_story(editor, reader, what, paragraphs, versions):
    text = prose(paragraphs)
    posted = [editor.post(TITLES[0], text[1:] + prose(1)) for _ in range(versions)]
    assert len({reply["story"] for reply in posted}) == 1
    editor.report(f"posting {versions} versions of {what}")
    for reply in posted[:: max(versions // 5, 2)]:
        reader.call("PUT", f"/reads/{reply['id']}")
    reader.call("GET", "/feed?limit=1")
    reader.report("  reading it")
    editor.call("GET", f"/stories/{posted[0]['id']}")
    editor.report("  reviewing it")
    editor.call("POST", "/separations", {"a": posted[0]["id"], "b": posted[1]["id"]})
    editor.call("POST", "/boilerplate", {"text": text[1]})
    editor.report("  overruling it")


def reprint_with_bylines(editor, reader, versions):
    """None of these has any news, so they all have to be searched."""
    text = [words(rng.randint(8, 32)) + "." for _ in range(1300)]
    posted = []
    for number in range(versions):
        size = number + 3
        paragraphs = [" ".join(text[at : at + size]) for at in range(0, len(text), size)]
        posted.append(editor.post(TITLES[0], [f"By reporter {number}"] + paragraphs))
    editor.report(f"posting {versions} reprints of the largest article, with other bylines and breaks")
    reader.call("PUT", f"/reads/{posted[0]['id']}")
    cards = reader.call("GET", "/feed?limit=1")["cards"]
    assert all(card["story"] != posted[0]["id"] for card in cards)
    reader.report("  reading it")


def run_live_blog(editor, reader, entries):
    text, posted = prose(2), []
    for _ in range(entries):
        text = prose(1) + text
        posted.append(editor.post(TITLES[0], text)["id"])
    editor.report(f"posting a live blog of {entries} entries")
    reader.connection.close()
    for article in posted[: entries // 2]:
        reader.call("PUT", f"/reads/{article}")
    assert len(reader.call("GET", "/feed?limit=1")["cards"][0]["paragraphs"]) == entries // 2
    reader.report("  reading it")
    editor.call("POST", "/separations", {"a": posted[0], "b": posted[-1]})
    editor.call("POST", "/joins", {"a": posted[1], "b": posted[-1]})
    editor.report("  overruling it")


def correct_again_and_again(editor, reader, what, paragraphs, times):
    """Each correction replaces one paragraph, which the reprint in another title still has."""
    text = prose(paragraphs)
    editor.post(TITLES[0], prose(1))  # The feed stops at this once the chain has no card.
    chain, reprint = [editor.post(TITLES[0], text)["id"]], editor.post(TITLES[1], text)["id"]
    editor.times.clear()
    reader.connection.close()
    for number in range(times):
        reader.call("PUT", f"/reads/{chain[-1]}")
        text[number % paragraphs] = prose(1)[0]
        chain.append(editor.correct(chain[-1], text)["id"])
    editor.report(f"correcting {what} {times} times")
    reader.times.clear()
    [card] = reader.call("GET", "/feed?limit=1")["cards"]
    assert card["status"] == "corrected" and len(card["paragraphs"]) == 1
    reader.call("PUT", f"/reads/{chain[-1]}")
    reader.call("GET", "/feed?limit=1")
    reader.report("  reading it")
    assert editor.call("GET", f"/stories/{reprint}")["versions"][2]["still_in"] == [reprint]
    editor.report("  reviewing it")
    editor.call("POST", "/withdrawals", {"article": chain[-1]})
    editor.report("  withdrawing it")


def main(program, stories):
    with tempfile.TemporaryDirectory() as data:
        server = start(program, data)
        try:
            editor, reader = Client("/login", "chief"), Client("/join", "ann")
            for title in TITLES:
                editor.call("POST", "/titles", {"id": title, "name": title})
                reader.call("PUT", f"/subscriptions/{title}")
            fill_archive(editor, stories)
            reader.connection.close()  # The server has dropped it by now, for being idle.
            mute_everything(reader)
            read_everything(reader, stories)
            editor.connection.close()
            crowd_one_story(editor, reader, "1,000 words", 17, 200)
            crowd_one_story(editor, reader, "the largest article", 440, 30)
            reprint_with_bylines(editor, reader, 30)
            run_live_blog(editor, reader, 350)
            correct_again_and_again(editor, reader, "1,000 words", 17, 200)
            correct_again_and_again(editor, reader, "the largest article", 440, 30)

            with open(f"/proc/{server.pid}/status") as status:
                print(next(line for line in status if line.startswith("VmHWM")), end="")
            server.kill()
            server.wait()
            began = time.monotonic()
            server = start(program, data)
            print(f"restarting: {time.monotonic() - began:.1f} s")
        finally:
            server.kill()
            server.wait()


if __name__ == "__main__":
    main(sys.argv[1], int(sys.argv[2]) if len(sys.argv) > 2 else 5000)
