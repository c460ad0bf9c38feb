// Courses that several modules' tests start from.
import ./scene { Team, with_server }

// ## The small course

// Its entries are 1 sau "come", 2 le, 3 tama, 4 le tama and 5 sau "dew". Sentence 1 is pending, and
// 2 and 3 are approved.
pub fn with_small_course(play: fn(Team)) {
  with_server(() => {
    team = scene.team()
    sau = team.entry("sau", "come")
    (_, _) = (team.entry("le", "the"), team.entry("tama", "boy"))
    (le_tama, _) = (team.entry("le tama", "the boy"), team.entry("sau", "dew"))
    expect scene.post_sentence(team.volunteer, "Sau!", [sau], "Come!").status() == 201
    _ = team.approved("Sau le tama.", [sau, le_tama])
    _ = team.approved("Le tama.", [le_tama])
    play(team)
  })
}
