// Runs statements against an open store, and prints the replies. Its part reads them from the
// input.
part session/input_loop

import io
import streams
import system
import tasks
import time
import ./checkpoint { Checkpoint }
import ./checkpointer { Checkpoints }
import ./engine { Engine }
import ./inspection { Name, Void }
import ./listings
import ./messages { report }
import ./open_transactions { OpenTransactions }
import ./page { Transaction }
import ./statement { StatedVoid, Statement }
import ./voiding { Refusal }

// Why a session's input wasn't carried out in full.
pub data BadInput { message: Text }

type Session { open: OpenTransactions = OpenTransactions.new(), has_seen_mistake: Bool = false }
  // No date of an inspection is forgotten while its transaction is open, and a held one never is.
  claim every method {
    every date: time.Date {
      (not (old @open).is_held(date) or @open.is_held(date)) and every name: Name {
        if @open.has(name) and (old @open).has(name) and (old @open).accounts_for(name, date) {
          @open.accounts_for(name, date)
        }
      }
    }
  }

fn Session.run_line(edit self, line: [u8], edit store: Engine) {
  proved require store.is_sound()
  claim if succeeds or fails BadInput(_) { store.is_sound() }

  // A transaction never commits if it's spoiled, or has an inspection on a held date.
  claim before Session.execute(_, executed, _) {
    if executed is :commit(name) and (old @open).has(name) {
      not (old @open).is_spoiled(name) and every date: time.Date {
        not ((old @open).accounts_for(name, date) and (old @open).is_held(date))
      }
    }
  }

  // No other is aborted unless its line says so, and one that is aborted holds all of its dates.
  claim before Session.execute(session, executed, _) {
    (last statement.parse returned some(found) and found == executed)
      or (executed is :abort(name)
        and (old @open).objection(name) is not none
        and every date: time.Date {
          if (old @open).accounts_for(name, date) { session.open.is_held(date) }
        })
  }

  // No line mends a spoiled transaction.
  claim every name: Name {
    if @open.has(name) and (old @open).is_spoiled(name) { @open.is_spoiled(name) }
  }

  // Once a mistake has been noted, that isn't forgotten, and nothing is voided.
  claim before Engine.void(_, _, _, _) { not old @has_seen_mistake }
  claim @has_seen_mistake == old @has_seen_mistake

  stated = statement.parse(line) catch mistake { fail BadInput { message: mistake.message } }
  parsed = stated else return
  if parsed is :commit(name) and @open.objection(name) is some(objection) {
    @open.spoil(name)
    @execute(:abort(name), edit store)
    report("{name} wasn't committed, since {objection.reason()}")
  } else {
    @execute(parsed, edit store)
  }
}

fn Session.note_mistake(edit self, line: [u8]) {
  // Whatever the line says, no transaction that's open at it may commit.
  claim every name: Name {
    if @open.has(name) { @open.is_spoiled(name) }
  }

  claim @has_seen_mistake
  claim any statement.date_to_hold(read_line) returned found {
    read_line == line and if found is some(date) { @open.is_held(date) }
  }

  @has_seen_mistake = true
  @open.spoil_all(statement.date_to_hold(line))
}

fn Session.execute(edit self, parsed: Statement, edit store: Engine) {
  proved require store.is_sound()
  claim if succeeds or fails BadInput(_) { store.is_sound() }

  // `committed NAME` is printed only once the transaction with that name has committed.
  claim before print_committed(name) {
    (old @open).get(name) is some(named) and Engine.commit(transaction: named) returned _
  }

  claim if succeeds and parsed is :commit(name) { print_committed(name) called }

  // Only `wait` waits for a checkpoint.
  claim if parsed is not :wait { checkpointer.wait_until_idle never called }

  // A transaction is committed, aborted or added to only by a statement that names it.
  claim before Engine.commit(_, transaction) {
    parsed is :commit(name) and (old @open).get(name) == transaction
  }

  claim before Engine.abort(_, transaction) {
    parsed is :abort(name) and (old @open).get(name) == transaction
  }

  claim before Engine.record(_, transaction, cabin, inspected) {
    parsed is :record(name, stated_cabin, stated)
      and (old @open).get(name) == transaction
      and cabin == stated_cabin
      and inspected == stated
  }

  claim before Engine.void(_, transaction, cabin, void) {
    parsed is :void(name, stated_cabin, stated)
      and not old @has_seen_mistake
      and (old @open).get(name) == transaction
      and cabin == stated_cabin
      and stated.digits.parse_digits(10) == void.number
  }

  claim if succeeds and parsed is :record(_, _, _) { Engine.record returned _ }
  claim if succeeds and parsed is :void(_, _, _) { Engine.void returned _ }
  claim if succeeds and parsed is :abort(_) { Engine.abort returned _ }

  claim if succeeds and parsed is :record(name, _, inspected) {
    @open.accounts_for(name, inspected.date)
  }

  // A name stands for the transaction that its `begin` started, until its commit or abort.
  claim if succeeds {
    every name: Name {
      if parsed == :begin(name) {
        not (old @open).has(name) and any Engine.begin returned begun { @open.get(name) == begun }
      } else if parsed == :commit(name) or parsed == :abort(name) {
        not @open.has(name)
      } else {
        @open.get(name) == (old @open).get(name)
      }
    }
  }

  // A transaction begins unspoiled, and no statement spoils one or mends it.
  claim every name: Name {
    if @open.has(name) { @open.is_spoiled(name) == (old @open).is_spoiled(name) }
  }

  claim @has_seen_mistake == old @has_seen_mistake

  match parsed {
    :begin(name) => {
      if @open.has(name) {
        fail BadInput { message: "transaction {name} is already open" }
      }

      @open.begin(name, store.begin())
    }
    :record(name, cabin, inspected) => {
      store.record(@transaction(name), cabin, inspected)
      @open.record(name, inspected.date)
    }
    :void(name, cabin, stated) => @void(@transaction(name), cabin, stated, edit store)
    :commit(name) => {
      store.commit(@transaction(name))
      @open.end(name)
      print_committed(name)
    }
    :abort(name) => {
      store.abort(@transaction(name))
      @open.end(name)
      Console.print("aborted {name}")
    }
    :history(cabin) => {
      count = listings.print_history(edit store, cabin)
      Console.print(count.with_noun("inspection", "inspections"))
    }
    :audit(cabin) => {
      count = listings.print_audit(edit store, cabin)
      Console.print(count.with_noun("inspection", "inspections"))
    }
    :status(date, days) => {
      count = listings.print_statuses(edit store, date, days)
      Console.print(count.with_noun("cabin", "cabins"))
    }
    :checkpoint => {
      started = store.start_checkpoint()
      print_started(started)
      Checkpoints.submit(started)
    }
    :wait => {
      checkpointer.wait_until_idle()
      Console.print("checkpoints complete")
    }
  }
}

fn Session.void(
  self,
  transaction: Transaction,
  cabin: Name,
  stated: StatedVoid,
  edit store: Engine,
) {
  proved require store.is_sound()

  // The number may count on a round that didn't commit, and a void can't be taken back.
  if @has_seen_mistake {
    fail BadInput {
      message: "numbers may have moved since a mistake, so check this one with audit",
    }
  }

  number = stated.digits.parse_digits(10) else fail @explain(:no_inspection, cabin, stated.digits)
  void = Void { number, date: stated.date, inspector: stated.inspector, reason: stated.reason }
  store.void(transaction, cabin, void) catch Refusal(refusal) {
    fail @explain(refusal, cabin, "{number}")
  }
}

fn Session.explain(self, refusal: Refusal, cabin: Name, number: Str) -> BadInput {
  BadInput {
    message: match refusal {
      :no_inspection => "{cabin} has no inspection {number}"
      :already_voided => "inspection {number} of {cabin} is already voided"
      :being_voided(holder) => {
        name = @open.name_of(holder) else panic("every open transaction was begun by this session")
        "inspection {number} of {cabin} is being voided by {name}"
      }
    },
  }
}

fn Session.transaction(self, name: Name) -> Transaction {
  @open.get(name) else fail BadInput { message: "transaction {name} isn't open" }
}

fn print_committed(name: Name) {
  claim io.printed() == "committed {name}\n"

  Console.print("committed {name}")
}

fn print_started(started: Checkpoint) {
  noted = started.tables
  open = noted.open.size.with_noun("open transaction", "open transactions")
  dirty = noted.dirty.size.with_noun("dirty page", "dirty pages")
  Console.print("checkpoint {started.number} began at position {noted.position}: {open}, {dirty}")
}
