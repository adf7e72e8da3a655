import tasks
import server/saved_state
import server/scenarios { kill, main_host, set_peer, start, wait }
import ../share/days { day }
import ./account { signed_in }
import ./helpers { hired, required }
import ./main { play }

with scenarios

test "a reminder that an earlier release gave up is marked when the server starts" {
  play(() => {
    admin = signed_in("admin")
    (anil, h2s) = (hired(admin, "anil"), required(admin, "H2S", 3))
    set_peer("smtp", :down)
    admin.send(Server.reminders.send(anil.id, h2s))
    wait(1s)
    kill()
    main_host().run_function(() => {
      with saved_state.Store = database.open(state.store_options) {
        tasks.limit_waits(1m, () => {
          Letters {}.run_calls(database, :one_peer, _ => fail jobs.give_up(error.other("refused")))
        })
      }
    })

    start([])
    wait(1s)
    expect anil.paper(h2s).not_sent_on == day("2027-03-01") and anil.paper(h2s).reminded_on is none
  })
}
