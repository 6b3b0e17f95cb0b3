// What a client is told when its boot entry file is refused.
import json { Json }
import server/http { Response }
import ./entry_file { Refusal }

// This is the library's form of error, with the line and the key as fields for scripts.
data Refused is Json {
  error: Text,
  message: Text,
  key: Text? = none,
  line: Int? = none,
  first_line: Int? = none,
}

pub fn respond(refusal: Refusal) -> Response {
  body = match refusal {
    :not_text(line) => Refused {
      error: "not_text",
      message: "Line {line} isn't UTF-8 text, or has a control character, U+2028 or U+2029.",
      line,
    }
    :bad_key(line) => Refused {
      error: "bad_key",
      message: "Line {line} must start with a key of a-z, 0-9, - or _, and then a space.",
      line,
    }
    :repeated_key(key, line, first_line) => Refused {
      error: "repeated_key",
      message: "Line {line} gives '{key}' again, after line {first_line}.",
      key,
      line,
      first_line,
    }
    :empty_release(line) => Refused {
      error: "empty_release",
      message: "Line {line} gives 'release' no value.",
      key: "release",
      line,
    }
    :bad_release(line) => Refused {
      error: "bad_release",
      message: "Line {line} must give a release that starts with a digit from 0 to 9, "
        + "and has only ASCII characters from '!' to '~', other than '#'.",
      key: "release",
      line,
    }
    :no_release => Refused {
      error: "no_release",
      message: "The file has no 'release' line.",
      key: "release",
    }
    :empty_kernel(line) => Refused {
      error: "empty_kernel",
      message: "Line {line} gives 'kernel' no value.",
      key: "kernel",
      line,
    }
    :no_kernel => Refused {
      error: "no_kernel",
      message: "The file has no 'kernel' line.",
      key: "kernel",
    }
  }

  http.json(400, json.encode(body))
}
