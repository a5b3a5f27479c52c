// The same game, once a test has played its night on.
pub fn with_night(game: App, take played: Night) -> App { App { ..game, night: played } }
