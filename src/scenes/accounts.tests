// Joining, logging in and out, and changing a password.
import tasks
import server/scenarios { TestClient, anonymous, as_user }
import ../samples { dft_plan }
import ./helpers {
  Cast, accept, change_password, join, log_in, review, round_body, submit, try_join, try_log_in,
  with_server,
}

with scenarios

// Joining would refuse the last two.
const passwords = ["ann password", "a fresh secret", "another secret", "short", "password"]

test "a member may join and log in with JSON, as well as with a form" {
  with_server(() => {
    for route in ["/join", "/login"] {
      reply = anonymous().post(route, `{"name":"ann","password":"ann password"}`)
      expect as_user("ann").with_login(reply).get("/proposals").status() == 200
    }

    expect log_in("ann").get("/proposals").status() == 200
    expect anonymous().post("/login", `{"name":"ann","password":"a wrong guess"}`).status() == 401
    expect anonymous().post("/join", `{"name":"bo","password":"short"}`).status() == 400
  })
}

test "a logout ignores its body, and ends only its own token" {
  with_server(() => {
    (leaving, staying) = (join("ann"), log_in("ann"))
    expect leaving.post("/logout", `{"stray": 1}`).status() == 204
    expect leaving.get("/proposals").status() == 401 and staying.get("/proposals").status() == 200
  })
}

test "a new ADMIN_NAME adds a second administrator, unless a member has that name" {
  with_server(() => {
    (admin, ann) = (log_in("admin"), join("ann"))
    scenarios.start(["ADMIN_NAME=deputy"])
    deputy = as_user("deputy").with_login(try_log_in("deputy", "admin password"))
    for client in [admin, deputy] { expect client.get("/staff").status() == 200 }

    scenarios.start(["ADMIN_NAME=ann"])
    for client in [ann, log_in("ann")] { expect client.get("/staff").status() == 403 }
  })
}

test "the administrator replaces a leaked password, and a restart doesn't bring it back" {
  with_server(() => {
    earlier = [log_in("admin"), log_in("admin")]
    expect change_password(earlier[0], "a wrong guess", "a fresh secret").status() == 403
    expect change_password(earlier[0], "a wrong guess", "short").status() == 403
    expect change_password(earlier[0], "admin password", "short").status() == 400
    expect change_password(anonymous(), "admin password", "a fresh secret").status() == 401
    for client in earlier { expect client.get("/staff").status() == 200 }

    changed = change_password(earlier[0], "admin password", "a fresh secret")
    expect changed.status() == 200
    admin = as_user("admin").with_login(changed)
    if each(false, true) {
      scenarios.kill()
      scenarios.start([])
    }

    for client in earlier { expect client.get("/rounds").status() == 401 }
    expect try_log_in("admin", "admin password").status() == 401
    expect try_log_in("admin", "a fresh secret").status() == 200
    expect admin.post("/rounds", round_body("5000")).status() == 201
  })
}

test "a new password keeps a member's proposals and duty, and signs nobody else out" {
  with_server(() => {
    Cast { ann, sam, pat, round, .. } = Cast()
    path = submit(ann, round, [dft_plan()])
    new_ann = as_user("ann").with_login(change_password(ann, "ann password", "a fresh secret"))
    expect new_ann.get("/proposals").int_at("items.size") == 1
    for member in [new_ann, sam, pat] { expect member.get(path).status() == 200 }

    new_sam = as_user("sam").with_login(change_password(sam, "sam password", "another secret"))
    expect review(new_sam, path, 1, accept).status() == 200
  })
}

test "a new password is refused exactly if joining would refuse it" {
  (name, password) = each(
    ("ann", "7 chars"),
    ("ann", "8 chars."),
    ("ann", "ILoveYou"),
    ("ann", "has a \u{0} in it"),
    ("rosalind.f", "rosalind.f"),
    ("rosalind.f", " Rosalind.F "),
    ("rosalind.f", "rosalind.f\u{a0}"),
    ("rosalind.f", "rosalind.f."),
    ("rosalind.f", "ｒosalind.f"),
    ("rosalind.f", "roſalind.f"),
    ("rosa lind", "rosa  lind"),
    ("Émilie.du.C", "e\u{301}milie.du.c"),
    ("straßmann", "strassmann"),
    ("İrfan.Acar", "irfan.acar"),
    ("irfan.acar", "I\u{307}rfan.acar"),
    ("irfan.acar", "ırfan.acar"),
    ("δημόκριτος", "ΔΗΜΌΚΡΙΤΟΣ"),
    ("kim.lee.x@example.org", "KIM.lee.x@example.org"),
    ("kim.lee.x@example.org", "kim.lee.x"),
  )

  var is_refused = false
  with_server(() => is_refused = try_join(name, password).status() == 400)
  with_server(() => {
    member = as_user(name).with_login(try_join(name, "a fresh secret"))
    expect change_password(member, "a fresh secret", password).status()
      == if is_refused { 400 } else { 200 }
  })
}

test "a password isn't replaced by itself, however its accents are typed" {
  with_server(() => {
    ann = as_user("ann").with_login(try_join("ann", "café au lait"))
    expect change_password(ann, "café au lait", "cafe\u{301} au lait").status() == 400
    expect change_password(ann, "café au lait", "Café au lait").status() == 200
    expect try_log_in("ann", "café au lait").status() == 401
  })
}

test "of two changes of a password that race, only one is saved" {
  with_server(() => {
    clients = [join("ann"), log_in("ann")]
    replies = simulate(only: [], () => tasks.map_index(2, i => {
      change_password(clients[i], passwords[0], passwords[i + 1])
    }))

    expect replies.count(reply => reply.status() == 200) == 1
    for i, reply in replies {
      expect try_log_in("ann", passwords[i + 1]).status()
        == if reply.status() == 200 { 200 } else { 401 }
    }
  })
}

test "a thief who logs in while the password is being changed gets no token that lasts" {
  with_server(() => {
    ann = join("ann")
    replies = simulate(only: [], () => tasks.map_index(2, i => {
      if i == 0 { return change_password(ann, passwords[0], passwords[1]) }
      try_log_in("ann", passwords[0])
    }))

    expect replies[0].status() == 200
    if replies[1].status() == 200 {
      expect as_user("thief").with_login(replies[1]).get("/proposals").status() == 401
    }
  })
}

type Choice = Int where 0 <= it < 5
type AccountStep = log_in(Choice) | change(token: Choice, from: Choice, to: Choice) | restart

type AccountSteps = List<AccountStep> where it.size <= 12

table status_of_change(has_live_token: Bool, knows_password: Bool, is_good_and_new: Bool) -> Int {
  false | _     | _     => 401
  true  | false | _     => 403
  true  | true  | false => 400
  true  | true  | true  => 200
}

test "only the latest password works, and only the tokens that were given since it was set" (
  steps: AccountSteps,
) {
  with_server(() => {
    var tokens: List<TestClient> = [join("ann")], first_live = 0, current = 0
    for step in steps {
      match step {
        :log_in(tried) => {
          reply = try_log_in("ann", passwords[tried])
          expect reply.status() == if tried == current { 200 } else { 401 }
          if tried == current { tokens.push(as_user("ann").with_login(reply)) }
        }
        :change(token, from, to) => {
          at = token % tokens.size
          reply = change_password(tokens[at], passwords[from], passwords[to])
          expect reply.status()
            == status_of_change(at >= first_live, from == current, to < 3 and to != current)
          if reply.status() == 200 {
            current = to
            first_live = tokens.size
            tokens.push(as_user("ann").with_login(reply))
          }
        }
        :restart => {
          scenarios.power_loss()
          scenarios.start([])
        }
      }

      for at, client in tokens {
        expect client.get("/proposals").status() == if at >= first_live { 200 } else { 401 }
      }

      scenarios.wait(1m)  // or the library would slow a run of wrong guesses down
    }
  })
}
