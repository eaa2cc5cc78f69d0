// Answers for the tests of single calls.
import json
import web

const states: List<Text> = [
  "paused", "resumed", "open", "ended", "taken", "running", "done", "failed", "deleted",
  "pausing", "",
]

pub fn reporting(state: Str, status: u16 = 200) -> web.SendResult {
  web.reply(status, json.object().put("state", state).finish())
}

// Answers that could be mistaken for a confirmation of this state.
pub fn near_misses(state: Str) -> List<web.SendResult> {
  var answers = states.filter(other => other != state).map(other => reporting(other))
  answers.push(reporting("not {state}"))
  for status in [201, 202, 303, 500] { answers.push(reporting(state, u16(status))) }
  answers + [web.reply(200, "<html>"), web.reply(200, "\{}"), web.reply(200), web.reply(204)]
}
