// Scenes about the channel, and installing radios and confirming that they're off.
import tasks
import server/scenarios
import /src/main { with_server }
import ./helpers/api {
  add_gauges, confirm_off, free_slots, hydrologist, install, radio_id, set_channel, switch_off,
}
import ./helpers/radio { FieldRadio }

with scenarios

// A radio is unplugged in the field, and word of that may arrive at any later time, or many times.
type Site = Int where 0 <= it < 3
type Errand = install(Site) | unplug(Site) | deliver_word(age: u8)
type Errands = List<Errand> where it.size <= 24

data Word { id: Text, site: Site, has_arrived: Bool = false }

test "a radio's slot is reused only once someone confirms that it's off" {
  with_server(() => {
    expect set_channel(2, 60) == 200
    add_gauges(["a", "b", "c"])
    first = install("a")
    expect first.json_at("slots") == "[0]" and install("b").json_at("slots") == "[1]"
    expect install("a").text_at("error") == "has_radio" and install("nowhere").status() == 404

    id = first.text_at("id")
    for query in ["", "?is_off=false"] {
      expect hydrologist().delete("/gauges/a/radio/{id}{query}").text_at("error") == "unconfirmed"
    }

    expect confirm_off("b", id).status() == 409
    expect install("c").text_at("error") == "channel_full"
    for status in [204, 404] { expect confirm_off("a", id).status() == status }

    expect install("c").json_at("slots") == "[0]"
  })
}

test "the channel can't be changed under a radio" {
  with_server(() => {
    add_gauges(["a"])
    expect install("a").int_at("frame_seconds") == 3600
    expect free_slots() == 719
    expect set_channel(720, 6) == 409 and set_channel(720, 5) == 200
    expect switch_off("a") == 204 and set_channel(720, 6) == 200
  })
}

test "when two radios want the last slot at once, only one gets it" {
  with_server(() => {
    names = ["a", "b"]
    expect set_channel(1, 60) == 200
    add_gauges(names)
    statuses = simulate(only: [], () => tasks.map_index(2, i => install(names[i]).status()))
    expect statuses.sorted() == [201, 409]
  })
}

test "word that a radio is off doesn't count for the one that replaced it" {
  with_server(() => {
    expect set_channel(1, 60) == 200
    add_gauges(["a", "b"])
    expect install("a").status() == 201
    dead = radio_id("a")
    expect confirm_off("a", dead).status() == 204
    replacement = FieldRadio("a")

    // The word comes again, from a retry or from a colleague who saw the same dead radio.
    repeat = confirm_off("a", dead)
    expect install("b").status() == 409 and replacement.send().status() == 200
    expect repeat.status() == 409 and repeat.text_at("error") == "other_radio"
  })
}

test "however late or often word arrives, it frees the slot of just the radio that it's about" (
  errands: Errands,
) {
  with_server(() => {
    names = ["a", "b", "c"]
    expect set_channel(2, 60) == 200
    add_gauges(names)
    var working: List<FieldRadio?> = [FieldRadio("a"), FieldRadio("b"), none], words = List<Word>()
    for errand in errands {
      match errand {
        :install(site) => {
          has_radio = List.filled_by(
            3,
            other => working[other] is not none
              or words.any(word => word.site == other and not word.has_arrived),
          )
          if has_radio[site] or has_radio.count(has => has) == 2 {
            expect install(names[site]).status() == 409
          } else {
            working[site] = FieldRadio(names[site])
          }
        }
        :unplug(site) => if working[site].take() is not none {
          words.insert(0, Word { id: radio_id(names[site]), site })
        }
        :deliver_word(age) => if not words.is_empty() {
          edit word = words[Int(age) % words.size]
          expect (confirm_off(names[word.site], word.id).status() == 204) == (not word.has_arrived)
          word.has_arrived = true
        }
      }
    }

    radios = working.filter_map(radio => radio)
    for radio in radios { expect radio.send().status() == 200 }
    expect Set.of(radios.flat_map(radio => radio.instruction.slots)).size == radios.size
  })
}
