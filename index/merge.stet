// Merges sparse tables by rereading their logs, since an entry's tag and bucket aren't enough to
// place it in a table of another size.
//
// Only a chunk's newest record is ever needed. So a needed record can move to a newer table without
// hiding anything, and the tables that are merged don't have to be neighbors.
//
// survey.stet decides which tables go, this file takes them out, and building.stet makes new ones.

import ./bank { Bank, copies_in_banks, copies_in_tables, keeps_chunk, thinning_keeps_chunks }
import ./building { Source, copies_in_sources, rebuild }
import ./chunk_log { ChunkId, ReadMeter, Record }
import ./history { are_fresh, deletion_of, is_in_order, is_merged, locates, shows }
import ./id_hash { IdHasher }
import ./shrunk { Shrunk, are_lone_tables, are_older_than_open, copies }
import ./sparseness { drop_needless_deletions }
import ./survey { Choice, Survey, survey_tables }

// Merges the shrunk tables along with the chosen ones. The new tables come after those that stay,
// and before the open one, which is the last in `main`.
pub fn merge_sparse(
  edit main: Bank,
  edit shrunk: Shrunk,
  choice: Choice,
  hasher: IdHasher,
  edit meter: ReadMeter,
) {
  proved require main.hasher == hasher
    and main.tables.size > 0
    and are_lone_tables(shrunk.banks, hasher)
    and is_in_order(main)
    and are_older_than_open(shrunk.banks, main)
  claim is_merged(main) and are_fresh(shrunk.banks) and shrunk.older_count == main.tables.size - 1
  claim main.hasher == hasher
    and keeps_open_table(main, old main)
    and are_lone_tables(shrunk.banks, hasher)

  claim if choice is :only(chosen) { keeps_logs_except(chosen, main, old main) }

  // Each needed record that has a location is still needed, and no other record becomes so.
  claim every record: Record {
    keeps_chunk(record, copies(old main, old shrunk, record), copies(main, shrunk, record))
  }

  // A deletion stays while a table that was kept gives its chunk a location.
  claim every id: ChunkId {
    every table in 0..main.tables.size {
      if locates(main, table, id) and not main.tables[table].is_fresh() {
        shows(old main, [], id)
          and copies(main, shrunk, deletion_of(id)) == copies(old main, old shrunk, deletion_of(id))
      }
    }
  }

  survey = survey_tables(edit main, shrunk, choice, hasher, edit meter)
  spec surveyed = main
  prove every id: ChunkId {
    shows(main, survey.stays, id) == shows(old main, survey.stays, id)
  }

  // A lone table that needs all of its room would only be copied.
  is_compact = shrunk.banks is [only] and only.tables[0].needed_count() == only.capacity
  if survey.stays.has(false) or not (shrunk.banks.is_empty() or is_compact) {
    sources = take_sparse_logs(edit main, edit shrunk, survey, hasher, edit meter)
    spec kept = main
    var merged = rebuild(sources, main.capacity, hasher, edit meter)
    shrunk.banks = merged.split_off(merged.partition_point(bank => bank.capacity == main.capacity))
    main.adopt(merged)
    if main.tables.size < survey.stays.size { main.free_spare_memory() }
    proof history.adopting_merges(main, kept)
    prove every at, table in kept.tables { main.has_log(table.log) } by {
      spec now = if at == kept.tables.size - 1 { main.tables.size - 1 } else { at }
      prove identical(main.tables[now].log, table.log)
    }

    prove every id: ChunkId {
      every table in 0..main.tables.size {
        if locates(main, table, id) and not main.tables[table].is_fresh() { shows(kept, [], id) }
      }
    } by {
      prove locates(kept, min(table, kept.tables.size - 1), id)
    }
  } else {
    proof history.adopting_merges(main, main)
  }

  shrunk.older_count = main.last_table()
}

// Removes the sparse tables, shrunk or not, and returns their logs from oldest to newest.
fn take_sparse_logs(
  edit main: Bank,
  edit shrunk: Shrunk,
  survey: Survey,
  hasher: IdHasher,
  edit meter: ReadMeter,
) -> List<Source> {
  proved require survey.is_of(main)
    and survey.stays.last() == true
    and are_lone_tables(shrunk.banks, hasher)
    and is_in_order(main)
    and survey.stays.size == main.tables.size
    and main.hasher == hasher
    and are_older_than_open(shrunk.banks, main)
  proved require every id: ChunkId {
    if shows(main, survey.stays, id) { survey.keeps(deletion_of(id), main) }
  }

  claim keeps_open_table(main, old main) and is_in_order(main)
  claim every at, table in old main.tables { not survey.stays[at] or main.has_log(table.log) }
  claim every id: ChunkId {
    if shows(main, [], id) {
      shows(old main, survey.stays, id)
        and main.copies(deletion_of(id)) + copies_in_sources(result, deletion_of(id))
          == copies(old main, old shrunk, deletion_of(id))
    }
  }

  claim every record: Record {
    keeps_chunk(
      record,
      copies(old main, old shrunk, record),
      main.copies(record) + copies_in_sources(result, record),
    )
  }

  var full_sized = List<Source>()
  removed = main.remove_tables(survey.stays)
  proof history.removing_keeps_order(main, old main, survey.stays)
  proof history.kept_tables_show(main, old main, survey.stays)
  proof history.removing_keeps_logs(main, old main, survey.stays)
  spec tables = removed
  for at, table in take removed {
    invariant every id: ChunkId {
      if shows(main, [], id) {
        copies_in_sources(full_sized, deletion_of(id))
          == copies_in_tables(tables[..at], deletion_of(id))
      }
    }

    invariant every record: Record {
      keeps_chunk(
        record,
        copies_in_tables(tables[..at], record),
        copies_in_sources(full_sized, record),
      )
    }

    proof thinning_keeps_chunks(table, survey.needed[at])
    full_sized.push(Source { log: table.into_log(), needed: survey.needed[at] })
  }

  // No table that's newer than a needed deletion has its chunk, so all may count as older.
  sealed = List.filled(main.last_table(), true)
  is_in_doubt = survey.drops_records or shrunk.has_needless_records()
  var smaller = List<Source>()
  for done, bank in take shrunk.banks.take() {
    invariant every record: Record {
      keeps_chunk(
        record,
        copies_in_banks((old shrunk.banks)[..done], record),
        copies_in_sources(smaller, record),
      )
    }

    invariant every id: ChunkId {
      if shows(main, [], id) {
        copies_in_sources(smaller, deletion_of(id))
          == copies_in_banks((old shrunk.banks)[..done], deletion_of(id))
      }
    }

    spec only = bank.tables[0]
    prove every record: Record { bank.copies(record) == only.copies(record) }
    var needed = bank.needed_positions(0)
    log = bank.into_only_table().into_log()
    if is_in_doubt {
      drop_needless_deletions(edit needed, log, main, sealed, hasher, edit meter)
    }

    proof thinning_keeps_chunks(only, needed)
    proof history.shown_shrunk_deletions_stay(main, sealed, only, needed)
    smaller.push(Source { log, needed })
  }

  shrunk.join_by_age(full_sized, smaller, is_left_out: survey.stays)
}

pub spec fn keeps_open_table(main: Bank, earlier: Bank) -> Bool {
  main.tables.last() is some(open)
    and earlier.tables.last() is some(was)
    and open.has_records_of(was)
}

pub spec fn keeps_logs_except(taken: [Int], main: Bank, earlier: Bank) -> Bool {
  every at, table in earlier.tables { taken.has(at) or main.has_log(table.log) }
}
