// The address that the audience is sent to. A task reads it, since the server draws each first
// screen, and has no browser to ask.
import browser

var origin = ""

task read_origin { @origin = window.location.origin }

pub live name = Text(@origin.cut_text("://").1 else @origin)

pub fn join_link(code: Str) -> Text { "{@origin}/t/{code}" }
