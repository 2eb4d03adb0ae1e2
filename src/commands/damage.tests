// Surveys that are damaged before a command starts.
import server/scenarios { run_command }
import ../main { february, january, large_survey, refused, with_january }
import ../samples

fn with_flipped_bit(bytes: [u8], at: Int) -> List<u8> {
  var damaged = copy bytes
  damaged[at] ^= 0x10
  damaged
}

const bad_checksum = "this survey is damaged or incomplete: its checksum is wrong"

test "every command refuses a damaged survey, and prints none of it" with scenarios {
  set_time_limit(120s)
  with_january(() => {
    for sound in [samples.pack(february), large_survey(3)] {
      var copies: List<List<u8>> = [sound[..sound.size - 1], sound + [0]]
      for at in [9, sound.size / 2, sound.size - 5, sound.size - 1] {
        copies.push(with_flipped_bit(sound, at))
      }

      for damaged in copies {
        scenarios.write_file("s", damaged)
        for command in ["ls s", "top s", "growth jan s", "growth s jan", "dump s", "ls s missing"] {
          expect run_command(command) == refused("s: {bad_checksum}")
        }

        for command in ["growth jan s --moves", "growth s jan --moves"] {
          expect run_command(command) == refused("s: {bad_checksum}")
        }

        for item in ["home", "missing"] {
          expect run_command("growth jan s --watch {item}") == refused("s: {bad_checksum}")
        }
      }
    }
  })
}

test "of two surveys that can't be used, the first is named" with scenarios {
  with_january(() => {
    scenarios.write_file("s", with_flipped_bit(samples.pack(january), 100))
    expect run_command("growth s one.txt") == refused("s: {bad_checksum}")
    expect run_command("growth one.txt s") == refused("one.txt: this isn't a survey")
  })
}
