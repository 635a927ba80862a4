// Checks the built server for what a simulation can't show: real sockets and files, and the largest
// article within the real limits on time.
import exec
import json { Json }
import settings
import unix
import web

data Login is Json { name: Text, password: Text }
data Session is Json { token: Text }
data Title is Json { id: Text, name: Text }
data Article is Json { title: Text, headline: Text, paragraphs: List<Text> }
data Correction is Json { article: Text, headline: Text, paragraphs: List<Text> }
data Posted is Json { id: Text, story: Text }
data Shown is Json { text: Text }
data Card is Json { article: Text, paragraphs: List<Shown> }
data Feed is Json { cards: List<Card> }
data Version is Json { still_in: List<Text>? }
data Story is Json { versions: List<Version> }

const password = "a long password"

// Starts the server, and waits until it says that it's ready.
fn start() -> exec.Child {
  program = settings.program("PROGRAM") else panic("PROGRAM isn't set")
  options = exec.Start {
    output: :pipe,
    error: :inherit,
    settings: [
      exec.EnvVar { name: "ADMIN_NAME", value: "chief" },
      exec.EnvVar { name: "ADMIN_PASSWORD", value: password },
    ],
    overrides: exec.any_environment(),
  }

  :started(server) = exec.start(program, options) else panic("the server didn't start")
  if Exec.stream(server, :output)?.next() is none { panic("the server didn't start") }
  server
}

fn sign_in(path: Url, name: Str) -> web.Client {
  url = settings.url("URL") else panic("URL isn't set")
  var api = web.Client { site: web.site(url) }
  token = api.post_json<Session>(path, json.encode(Login { name, password })).token
  api.auth = web.bearer_from_secret(copy token, url)
  api
}

fn post(editor: web.Client, paragraphs: List<Text>) -> Posted {
  editor.post_json<Posted>("/articles", json.encode(Article {
    title: "coast",
    headline: "Long",
    paragraphs,
  }))
}

// These come to just under the 128 KiB that an article may take.
fn longest_text() -> List<Text> {
  List.filled_by(1060, sentence => {
    List.filled_by(20, word => (sentence * 20 + word).zero_pad(5)).join(" ") + "."
  })
}

fn main() {
  var server = start()
  (editor, ann) = (sign_in("/login", "chief"), sign_in("/join", "ann"))
  _ = editor.post_json<Title>("/titles", json.encode(Title { id: "coast", name: "Coast" }))
  _ = ann.request("/subscriptions/coast", web.Request { method: "PUT" })
  text = longest_text()
  first = post(editor, text)
  _ = ann.request("/reads/{first.id}", web.Request { method: "PUT" })

  // The article, its index and the read are really on the disk.
  _ = exec.stop(server, :kill, 0s)
  server = start()

  // Merging the paragraphs is the slowest case, since each sentence then has to be looked for.
  update = post(editor, [text.join(" "), "It ended well."])
  if update.story != first.id { panic("the update wasn't matched") }
  expected = Card { article: update.id, paragraphs: [Shown { text: "It ended well." }] }
  if ann.get_json<Feed>("/feed").cards != [expected] { panic("the feed is wrong") }

  _ = ann.request("/mutes/{first.id}", web.Request { method: "PUT" })
  if not ann.get_json<Feed>("/feed").cards.is_empty() { panic("the story wasn't muted") }

  // A correction may be as long as a post. Only the update still has the paragraph that it
  // replaces.
  fixed = Correction { article: first.id, headline: "Long", paragraphs: ["Sorry."] + text[1..] }
  correction = editor.post_json<Posted>("/corrections", json.encode(fixed))
  _ = exec.stop(server, :kill, 0s)
  server = start()

  owed = Card { article: correction.id, paragraphs: [Shown { text: "Sorry." }] }
  if ann.get_json<Feed>("/feed").cards != [owed] { panic("the correction wasn't shown") }
  versions = editor.get_json<Story>("/stories/{first.id}").versions
  if versions[2].still_in != some([update.id]) { panic("the mistake wasn't found in the update") }

  // The mute is on the disk too, and hides the update once the correction has been read.
  _ = ann.request("/reads/{correction.id}", web.Request { method: "PUT" })
  if not ann.get_json<Feed>("/feed").cards.is_empty() { panic("the mute was lost") }
  _ = ann.request("/mutes/{first.id}", web.Request { method: "DELETE" })
  if ann.get_json<Feed>("/feed").cards != [expected] { panic("the mute wasn't removed") }

  // On Windows, :term is a kill.
  stopped = exec.stop(server, :term, 10s)
  if stopped is not :exited(0) and Process.system() is not :windows {
    panic("the server didn't stop cleanly")
  }
}
