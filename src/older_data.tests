// Scenes that start from what an earlier release saved. A scene on that release made each sample.
import server/scenarios { wait }
import ./account { signed_in }
import ./factory { Crew, Factory }
import ./main { play_on }
import ./people { id_of }
import ./teams

// From the last release that had no fixes. January is as in `after_january`. In February's round
// Press has a draft, and Paint has handed in a 2 for Sort with no remark.
pub const before_fixes = embed "../test/before_fixes/"

// From the last release in which no visit could be chosen. January is as in `after_january`. In
// February's round Paint has handed in 4s, with "Fixed" for both of Weld's fixes.
pub const before_choices = embed "../test/before_choices/"

// From the last release in which the width of letters counted. After January, Sort was renamed
// "Clutter" and removed. Shine was renamed "Oil and chips" during February, whose close confirmed
// its fix. "Ｐｒｅｓｓ" was then added, and Ben, an admin, invited Chie as an admin.
pub const before_width = embed "../test/before_width/"

pub fn play_from(sample: [(Str, [u8])], scene: fn(Factory)) {
  paths = sample.map(((name, _)) => "data/{name}")
  play_on(List.filled_by(sample.size, i => (paths[i][..], sample[i].1)), () => {
    // Every scene uses the same idempotency keys, and the saved ones last a day.
    wait(25h)
    scene(saved_factory())
  })
}

fn saved_factory() -> Factory {
  admin = signed_in("admin")
  crews = admin.send(Server.teams.list()).map(team => Crew {
    name: team.details.name,
    team_id: team.id,
    user_id: id_of(admin, team.members[0]),
    member: signed_in(team.members[0]),
  })

  Factory { admin, crews }
}
