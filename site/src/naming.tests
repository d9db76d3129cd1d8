// Names that are typed differently, but are one character.
import test_tabs
import ./driving { cast, give, open_sample, open_script, record, saved_file, statuses }

with test_tabs

test "names that differ only in their spaces, or in what can't be seen, have one script" {
  set_time_limit(120s)

  tab = open_sample()
  for (number, name) in [(8, "Stary Jan"), (10, "Stary  Jan"), (15, "Stary\u{a0}Jan")] {
    give(tab, number, name)
  }

  record(tab, "Błażej")
  expect cast(tab).filter(member => member.contains("Jan")) == ["Stary Jan 3 lines, 3 pickups"]
  give(tab, 25, "Bła\u{ad}żej")
  open_script(tab, "żej")
  expect cast(tab).filter(member => member.contains("żej")) == ["Bła\u{ad}żej 6 lines, 0 pickups"]
  expect statuses(tab).count(status => status.ends_with("Recorded")) == 6

  give(tab, 17, "Blazej")
  give(tab, 19, "StaryJan")
  open_script(tab, "Blazej")
  expect cast(tab).has("Blazej 1 line, 1 pickup") and cast(tab).has("StaryJan 1 line, 1 pickup")
  expect saved_file(tab).contains(`"Stary  Jan"`)
}
