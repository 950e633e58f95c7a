// A service that takes batches of payments from draft to the bank. NOTES.md lists the rules that
// must always hold.
import client
import cores
import settings
import system
import web
import server/api_keys
import server/auth
import server/config
import server/http
import server/jobs
import server/members
import server/saved_state
import ./access
import ./accounts
import ./acknowledgments
import ./bank
import ./bank_line { BankLine }
import ./batch
import ./batch_routes
import ./hold { HoldPolicy }
import ./keys
import ./people
import ./reports
import ./state { admin_role, database }
import ./transmit

// So the claims of `transmit.deliver` cover everything that the service says to the bank.
claim never uses bank.Bank.submit except [transmit.deliver]
claim never uses bank.Bank.look_up except [transmit.deliver]
claim never uses web.Http except [bank.Bank.submit, bank.Bank.look_up]

// So every answer comes from the bank that the settings name.
claim never uses bank.Bank.new except [bank.from_settings]

// Only `schedule` adds a job, and only `finish` ends one. package.stet rules out the other ways.
claim never uses jobs.Queue.add except [transmit.schedule]
claim never uses jobs.Queue.run except [transmit.run]

// Only a batch's job tries to send it, so no route can do so while a try is under way.
claim never uses transmit.deliver except [transmit.run]

// So an approval always names the revision that its approver read.
claim never uses batch.Batch.approve except [batch_routes.approve]

// A batch is acknowledged only by the receipt that the request at hand was sent with.
claim never uses batch.Batch.acknowledge except [acknowledgments.record]
claim never uses acknowledgments.record except [acknowledgments.acknowledge]

claim before acknowledgments.record(_, given, _) inside http.run_route {
  any http.has_read<bank.Receipt>(_, _, sent) returned _ { sent == given }
}

// Every key is a person's or the bank's, which `access.is_by_bank` relies on.
claim never uses api_keys.add except [api_keys.create]

claim before api_keys.create(rights: rights) {
  rights is :member or (rights is :team(team) and team == access.bank_team)
}

fn add_routes(edit router: http.Router<Text>, sender: transmit.Sender) {
  accounts.add_routes(edit router)
  people.add_routes(edit router)
  keys.add_routes(edit router)

  // Any step rewrites the batch's row, and the largest takes longer than the usual limit allows.
  router.with(http.Options { cpu: 5s }, batches => {
    batches.with(keys.for_bank, group => acknowledgments.add_routes(edit group))
    batches.with(keys.for_people, group => {
      batch_routes.add_routes(edit group)
      reports.add_routes(edit group)
    })
  })

  router.background(() => {
    with Net = BankLine {}, Http = client.new_pool() { transmit.run(sender) }
  })

  router.background(() => transmit.follow_up_retries())
  router.health("/healthz", () => true)
}

fn sign_in(request: http.SignInRequest) -> auth.SignIn<Text> {
  members.identify_caller(request, database.members())
}

fn settle_time_from_settings() -> Duration {
  time = settings.duration("BANK_SETTLE_TIME") else 1m
  if time < 1s {
    fail settings.invalid("BANK_SETTLE_TIME", "has to be at least 1s")
  }

  time
}

pub fn main() {
  system.private_file_modes()  // so that this machine's other users can't read what it saves
  host = settings.host("HOST") else "127.0.0.1"
  port = settings.port("PORT") else 8080
  settle_time = settle_time_from_settings()
  upstream = bank.from_settings(settle_time)
  http_config = http.Config {
    max_body: 65_536,
    staff_role: admin_role,
    logged_params: ["id", "reference"],
  }

  // Check the settings first, since opening the data may upgrade it, and that can't be undone.
  http_config.validate(host)
  with saved_state.Store = database.open() {
    people.add_admin_from_settings()
    sender = transmit.Sender { bank: upstream, policy: HoldPolicy(database.state(), settle_time) }
    cores.each(config.core_count(port), _ => {
      http.serve(
        host,
        port,
        http_config,
        sign_in,
        http.coded_errors,
        router => add_routes(edit router, sender),
        store: database.upkeep(),
      )
    })
  }
}
