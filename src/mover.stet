// Carries out a list of moves.
import io
import ./files { folder_of }
import ./journal { Journal }
import ./record { Record }
import ./transfer { Transfer, below }

// Goes on past files that can't be moved, and returns why. The journal stays if there were any.
pub fn move_all(moves: Journal, heap: Path, shelf: Path) -> List<io.Error> {
  claim before Transfer.carry_out(_, _, _) {
    any Journal.save(saved, on) returned _ { saved == moves and identical(on, shelf) }
  }

  claim before journal.discard(_) { not Transfer.carry_out failed }

  // It makes the listed moves and no others, and gives up the list only after trying them all.
  claim before Transfer.carry_out(transfer, from, to) {
    moves.transfers.has(transfer) and identical(from, heap) and identical(to, shelf)
  }

  claim before journal.discard(_) {
    every transfer in moves.transfers {
      any Transfer.carry_out(done, _, _) returned _ { done == transfer }
    }
  }

  // Whichever run finishes the move, the shelf remembers what was listed with it.
  claim before Record.save(saved, on) { moves.record == saved and identical(on, shelf) }
  claim before journal.discard(_) { moves.record is none or Record.save returned _ }

  claim if succeeds and result.is_empty() { journal.discard returned _ }
  claim never uses files except [
    Transfer.carry_out,
    Journal.save,
    Record.save,
    journal.discard,
    io.remove_folder_if_empty,
  ]

  moves.save(shelf)
  var failures = List<io.Error>()
  for at, transfer in moves.transfers {
    // With no failure so far, every earlier move has been made.
    invariant if failures.is_empty() {
      every earlier in moves.transfers[..at] {
        any Transfer.carry_out(done, _, _) returned _ { done == earlier }
      }
    }

    transfer.carry_out(heap, shelf) catch e { failures.push(e) }
  }

  // Even if the move is then given up, the tracks that did arrive are remembered.
  if moves.record is some(known) {
    known.save(shelf) catch e { failures.push(e) }
  }

  if failures.is_empty() {
    remove_emptied_folders(moves.transfers, heap)
    journal.discard(shelf)
  }

  failures
}

fn remove_emptied_folders(transfers: [Transfer], heap: Path) {
  var folders = Set<Text>()
  for transfer in transfers {
    if files.is_remembered(transfer.from) { continue }
    var folder = folder_of(transfer.from)
    while not folder.is_empty() and folders.add(folder) { folder = folder_of(folder) }
  }

  // In this order, a folder comes after those inside it. One that's mounted or protected may stay.
  for folder in reverse folders.keys().sorted() {
    _ = io.remove_folder_if_empty(below(heap, folder)) catch io.Error { reason: :busy
        | :denied, .. } {
      false
    }
  }
}
