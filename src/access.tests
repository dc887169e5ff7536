import server/access_test { Customer }
import server/scenarios { Reply, TestClient, anonymous, checkpoint }
import server/two_worlds
import ../share/units { Flow }
import ./account { engineer, mailed_code, signed_in }
import ./drains { add_drain }
import ./logbook
import ./main { play }
import ./people { attendant, invited }
import ./reporting { amend, february, report_on, sheet_for }
import ./reviewing { give }
import ./sample_dam { facts_in }
import ./reset

// This finds each export by itself, and fails if a visitor or someone who has left can use one, or
// an attendant can use one that's for engineers.
test "each route is kept to those who may use it" with scenarios {
  set_time_limit(5m)
  access_test.run(play_with_drains, set_up_users, [
    :shared("/_calls/reset/*"), :shared("/_calls/baselines/record"),
    :shared("/_calls/rounds/*"), :shared("/_calls/guidance/*"), :shared("/_calls/dam/settings"),
    :shared("/_calls/drain_record/*"), :shared("/_calls/overview/*"),
    :shared("/_calls/review_queue/count"), :shared("/readings.csv"), :shared("/_calls/drains/list"),
  ])
}

// The test above lets a `:shared` route send anything. This one plays a scene twice, changing only
// a secret, and fails if any route then sends an outsider something different.
test "only an engineer can tell what someone's email address is" with scenarios {
  set_time_limit(5m)
  two_worlds.run(play, worlds => {
    (admin, (bo, _)) = (engineer(), invited("bo"))
    _ = worlds.secretly_either(
      owner: admin,
      outsiders: [bo, anonymous()],
      () => admin.post_call(Server.people.invite("Ann", "ann@example.com", :attendant)),
      () => admin.post_call(Server.people.invite("Ann", "amy@example.com", :attendant)),
    )
  })
}

// Signing in is left out of the calls that are made up afterward, since those would use Ann's own
// password. A wrong one is tried in the scene.
test "a round and a verdict don't give away the email address of whoever gave them" with scenarios {
  set_time_limit(5m)
  two_worlds.run(
    play,
    worlds => {
      (admin, (bo, _)) = (engineer(), invited("bo"))
      toe = add_drain(admin, "Toe")
      _ = worlds.secretly_either(
        owner: admin,
        outsiders: [bo, anonymous()],
        () => join_and_work(admin, "ann", toe),
        () => join_and_work(admin, "amy", toe),
      )

      _ = bo.post_call(Server.account.sign_in("ann@example.com", "a-wrong-guess"))
    },
    except: ["POST /_calls/account/sign_in"],
  )
}

// Ann joins as an engineer with this mailbox, reports a round and gives it a verdict.
fn join_and_work(admin: TestClient, mailbox: Str, drain_id: Str) -> Reply {
  since = checkpoint()
  invitation = admin.post_call(Server.people.invite("Ann", "{mailbox}@example.com", :engineer))
  anonymous().send(Server.reset.set_password(mailed_code(mailbox, since), "a-password"))
  ann = signed_in(mailbox)
  give(ann, :concern, facts_in(ann, report_on(ann, 1, 200.00, [(drain_id, 4.00)])), "Rising")
  invitation
}

fn play_with_drains(scene: fn()) {
  play(() => {
    for name in ["Toe", "Weir"] { _ = add_drain(engineer(), name) }
    scene()
  })
}

// This is called for each of two users, on one server. If the test can't make an export work, it
// prints a line to add here, and a release waits for that.
fn set_up_users(name: Str) -> Customer {
  (user, signed_out, first) = (attendant(name), attendant("old-{name}"), engineer())
  expect signed_out.post("/_calls/sign_out", "").status() == 204
  (leaver, leaver_id) = invited("left-{name}", :engineer)

  // A drain has one reading for each time, so each user reports on days of their own.
  day = name.size
  flows: List<(Text, Flow)> = user.send(Server.drains.list()).map(it => (copy it.id, 4.00))
  _ = amend(user, report_on(user, day, 200.00, flows), it => it.level = 201.00)
  rows = [10, 20].map(later => {
    sheet = reporting.Sheet {
      ..sheet_for(february(day + later), 200.00, flows),
      weather: :dry,
      note: "Calm",
    }

    logbook.Row { number: 2, sheet }
  })

  first.send(Server.logbook.copy_in(rows))
  Customer {
    people: [user],
    staff: [copy first],
    staff_only: [
      "/_calls/baselines/* except /_calls/baselines/record",
      "/_calls/dam/update",
      "/_calls/logbook/*",
      "/_calls/people/*",
      "/_calls/review_queue/get",
      "/_calls/reviewing/*",
      "/_calls/drains/* except /_calls/drains/list",
    ],
    refused: [(signed_out, "/_calls/account/me")],
    leavers: [(leaver, first.new_call(Server.people.set_disabled(leaver_id, true)))],
  }
}
