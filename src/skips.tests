// Skipping a shot, and what makes it wanted again.
import test_tabs { css }
import server/scenarios
import ./lineup { at_studio, cast, group }
import ./main { play }
import ./scene { ada_id, ben_id, cy_id, dee_id, four_relatives, twins_and_nana }
import ./screens {
  choose, cues, free_to_go, headline, plan_tab, remove_dee, studio_tab, taken_titles,
}

with scenarios, test_tabs

// ## In the lineup

test "a skipped request is wanted again if it loses someone who is left out" {
  var family = at_studio(["AB"])
  family.skip(group("AB"))
  family.leave_out(2)
  if each(false, true) {
    family.edit_request(7, "A", group("A"))
  } else {
    family.remove_relative(2)
  }

  expect cast(family, 7) == (group("A"), group(""), :wanted)
}

// ## On the page and the server

test "skipping a shot frees its people, and putting it back keeps them again" {
  play(() => {
    scene = twins_and_nana()
    tab = studio_tab(scene.pat, scene.id)
    choose(tab, "The twins", "Skip this shot")
    expect free_to_go(tab) == ["Min", "Joon", "Nana"]
    expect plan_tab(scene.ann, scene.id).texts(css(".shot-card .badge")) == ["Skipped"]
    tab.click("Skipped (1)")
    tab.click("Put back The twins")
    expect free_to_go(tab) == ["Nana"]
  })
}

test "removing a no-show brings back the group that was skipped for them" {
  play(() => {
    scene = four_relatives(here: [ada_id, ben_id, cy_id])
    scene.ask_for("Everyone", [ada_id, ben_id, cy_id, dee_id])
    pat = studio_tab(scene.pat, scene.id)
    choose(pat, "Everyone", "Skip this shot")
    remove_dee(scene)
    expect headline(pat)[0] == "Everyone" and cues(pat) == ["Ada, Ben, Cy", "", ""]
    expect free_to_go(pat).is_empty()
  })
}

test "a no-show's group stays skipped if one of the rest has gone, or they have their picture" {
  play(() => {
    scene = four_relatives(here: [ada_id, ben_id, cy_id])
    scene.ask_for("Everyone", [ada_id, ben_id, cy_id, dee_id])
    scene.ask_for("Ada and Dee", [ada_id, dee_id])
    scene.ask_for("Ben and Dee", [ben_id, dee_id])
    scene.ask_for("Ada and Ben", [ada_id, ben_id])
    scene.ask_for("Ben", [ben_id])
    pat = studio_tab(scene.pat, scene.id)
    choose(pat, "Ben", "Already taken")
    for title in ["Everyone", "Ada and Dee", "Ben and Dee", "Ada and Ben"] {
      choose(pat, title, "Skip this shot")
    }

    pat.click("Send Cy home")
    remove_dee(scene)
    expect pat.texts(css(".queue strong")) == ["Ada and Dee"] and cues(pat) == ["Ada", "", "Ben"]
    expect taken_titles(pat) == ["Ben and Dee / Ben"] and free_to_go(pat) == ["Ben"]
    plan = plan_tab(scene.ann, scene.id)
    expect plan.texts(css(".request-line > :is(h3, .badge)")).join(", ")
      == "Everyone, Skipped, Ada and Dee, Ben and Dee, Skipped, Ben, Taken, Ada and Ben, Skipped"
  })
}
