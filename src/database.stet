// The tables, and the rules that the database itself keeps.
//
// The migrations are a history, so they include three rules that were later dropped, each marked
// "Dropped below". Apart from the tables' keys, these are the rules in force:
// - word_has_pronunciation, variant_has_sounds: a word has a pronunciation, and none is empty.
// - word_uses_inventory (the trigger): a word uses only its dialect's sounds.
// - locked_word_is_unchanged, locked_word_keeps_its_spelling, locked_word_is_kept: a locked word
//   isn't altered, respelled or deleted.
// - version_counts_alterations_and_skips: a word's version rises by one when its pronunciations are
//   altered, and otherwise only by the versions that are counted as skipped.
// - recording_is_of_a_variant (the trigger), unlinked_needs_check: a recording is linked to one of
//   its word's variants, or else to none and is marked.
// - relinked_recording_is_marked: a write that changes a recording's pronunciation marks it.
import server/db
import server/db_rules
import server/idempotency_sql

pub type Migrations {}

// At startup the server runs any of these that it hasn't run before. To change a table, add a step
// at the end, and never edit one that has run. If it adds or drops a rule, mend the list above.
pub Migrations is db.Schema {
  steps = [
    // Another app has another id, so neither starts on the other's database.
    db.app_id("ef4e720a0d609a11"),
    idempotency_sql.create_table,
    db.step(
      "create_account",
      """
        create table account (
          id bigserial primary key,
          name text not null,
          role text not null,
          token_hash bytea unique);
        insert into account (name, role) values ('admin', 'admin')
        """,
    ),
    db.step(
      "create_dialect",
      """
        create table dialect (
          id bigserial primary key,
          name text not null unique,
          revision bigint not null default 1)
        """,
    ),
    db.step(
      "create_sound",
      """
        create table sound (
          dialect_id bigint not null references dialect,
          symbol text collate "C" not null,
          primary key (dialect_id, symbol))
        """,
    ),
    // Only one index begins with dialect_id, so that Postgres can't pick the wrong one for a
    // dialect that it has no statistics for yet.
    db.step(
      "create_word",
      """
        create table word (
          id bigserial primary key,
          dialect_id bigint not null references dialect,
          spelling text collate "C" not null,
          pronunciations text[] not null,
          constraint word_has_pronunciation check (cardinality(pronunciations) >= 1),
          unique (spelling, dialect_id));
        create index word_by_dialect on word (dialect_id, id)
        """,
    ),
    // Dropped below, and replaced by the trigger of the same name.
    db_rules.always(
      "word_uses_inventory",
      "word",
      """
        string_to_array(
          replace(replace(array_to_string(pronunciations, ' '), 'ˈ', ''), 'ˌ', ''), ' '
        ) <@ array(select symbol from sound where dialect_id = word.dialect_id)
        """,
    ),
    db.step("add_word_lock", "alter table word add locked_by bigint references account"),
    db_rules.on_update(
      "locked_word_is_unchanged",
      "word",
      "old.locked_by is null or new.pronunciations = old.pronunciations",
    ),
    db_rules.on_delete("locked_word_is_kept", "word", "old.locked_by is null"),
    db.step(
      "create_recording",
      """
        alter table word add unique (dialect_id, id);
        drop index word_by_dialect;
        create table recording (
          id bigserial primary key,
          dialect_id bigint not null,
          word_id bigint not null,
          location text not null,
          pronunciation text,
          needs_check boolean not null default false,
          constraint unlinked_needs_check check (pronunciation is not null or needs_check),
          foreign key (dialect_id, word_id) references word (dialect_id, id));
        create index recording_by_word on recording (word_id);
        create index recording_by_dialect on recording (dialect_id, id)
        """,
    ),
    // Dropped below, and replaced by the trigger of the same name.
    db_rules.always(
      "recording_is_of_a_variant",
      "recording",
      """
        pronunciation is null or exists (
          select 1 from word
          where word.id = recording.word_id and recording.pronunciation = any(word.pronunciations))
        """,
    ),
    // An empty or null variant would count as a word's pronunciation, and uses no unknown symbol.
    db.step(
      "add_variant_has_sounds",
      """
        alter table word add constraint variant_has_sounds check (
          array_position(pronunciations, '') is null and array_position(pronunciations, null) is null)
        """,
    ),
    // It reads only the recording's own row. A subquery would slow each write of a word.
    db_rules.on_update(
      "relinked_recording_is_marked",
      "recording",
      "new.needs_check or new.pronunciation is not distinct from old.pronunciation",
    ),
    // An older build would take a check that names no version.
    db.step("add_word_version", "alter table word add version bigint not null default 1")
      .block_rollback(),
    // Dropped below, and replaced by version_counts_alterations_and_skips.
    db_rules.on_update(
      "version_counts_alterations",
      "word",
      "new.version = old.version + (new.pronunciations <> old.pronunciations)::int",
    ),
    db_rules.on_update(
      "locked_word_keeps_its_spelling",
      "word",
      "old.locked_by is null or new.spelling = old.spelling",
    ),
    // A join may skip versions. It has to count them here, so no other write skips one by mistake.
    db.step(
      "add_word_skipped_versions",
      "alter table word add skipped_versions bigint not null default 0",
    ),
    db_rules.on_update(
      "version_counts_alterations_and_skips",
      "word",
      """
        new.skipped_versions >= old.skipped_versions
          and new.version - new.skipped_versions
            = old.version - old.skipped_versions + (new.pronunciations <> old.pronunciations)::int
        """,
    ),
    db_rules.drop("version_counts_alterations"),
    db.step(
      "add_dialect_applied_changes",
      "alter table dialect add applied_changes bigint not null default 0",
    ),
    // The two rules that span tables are triggers of our own. One from db_rules has commits take
    // turns by a hash of its key, so a dialect would wait for any other that shared a hash. These
    // take turns at the dialect's own row. They write it, and don't just lock it, so that a
    // transaction whose snapshot is older than the last turn fails instead of checking old rows.
    db.step(
      "create_rule_helpers",
      """
        create function take_turn(of_dialect bigint) returns void language plpgsql as $$
        begin
          update dialect set revision = revision
          where id = of_dialect and xmin <> pg_current_xact_id()::xid;
        end $$;

        -- It's the error that a rule from db_rules gives.
        create function refuse(rule text) returns void language plpgsql as $$
        begin
          raise 'the transaction would break the rule %', rule
          using errcode = '23R01', constraint = rule;
        end $$;

        create function sounds_of(pronunciations text[]) returns text[] language sql stable
        return string_to_array(
          replace(replace(array_to_string(pronunciations, ' '), 'ˈ', ''), 'ˌ', ''), ' ')
        """,
    ),
    // A check's plan is kept, so it mustn't be a scan that only suits a table while that's small.
    db.step(
      "create_word_uses_inventory",
      """
        create function word_uses_inventory() returns trigger language plpgsql
        set search_path from current set enable_seqscan = off set jit = off as $$
        declare
          is_broken boolean;
        begin
          if tg_op = 'TRUNCATE' then
            is_broken := true;
          elsif tg_table_name = 'word' then
            perform take_turn(new.dialect_id);
            is_broken := exists (
              select from word where id = new.id and not sounds_of(pronunciations)
                <@ array(select symbol from sound where dialect_id = word.dialect_id));
          else
            perform take_turn(old.dialect_id);
            is_broken :=
              not exists (select from sound where dialect_id = old.dialect_id and symbol = old.symbol)
              and exists (
                select from word
                where dialect_id = old.dialect_id and old.symbol = any(sounds_of(pronunciations)));
          end if;

          if is_broken then perform refuse('word_uses_inventory'); end if;
          return null;
        end $$
        """,
    ),
    db.step(
      "create_recording_is_of_a_variant",
      """
        create function recording_is_of_a_variant() returns trigger language plpgsql
        set search_path from current set enable_seqscan = off set jit = off as $$
        declare
          is_broken boolean;
        begin
          if tg_table_name = 'recording' then
            perform take_turn(new.dialect_id);
            is_broken := exists (
              select from recording where id = new.id and pronunciation
                <> all((select pronunciations from word where id = recording.word_id)::text[]));
          else
            perform take_turn(old.dialect_id);
            is_broken := exists (
              select from recording where word_id = old.id and pronunciation
                <> all((select pronunciations from word where id = old.id)::text[]));
          end if;

          if is_broken then perform refuse('recording_is_of_a_variant'); end if;
          return null;
        end $$
        """,
    ),
    db.step(
      "check_words_at_commit",
      """
        create constraint trigger word_uses_inventory
        after insert or update of id, dialect_id, pronunciations on word
        initially deferred for each row execute function word_uses_inventory();

        create constraint trigger recording_is_of_a_variant
        after delete or update of id, pronunciations on word
        initially deferred for each row execute function recording_is_of_a_variant()
        """,
    ),
    db.step(
      "check_sounds_at_commit",
      """
        create constraint trigger word_uses_inventory after delete or update on sound
        initially deferred for each row execute function word_uses_inventory();

        create trigger sound_is_not_truncated before truncate on sound
        execute function word_uses_inventory()
        """,
    ),
    db.step(
      "check_recordings_at_commit",
      """
        create constraint trigger recording_is_of_a_variant
        after insert or update of id, dialect_id, word_id, pronunciation on recording
        initially deferred for each row execute function recording_is_of_a_variant()
        """,
    ),
    // These drop only the two rules from db_rules. The triggers of the same names stay in force.
    db_rules.drop("word_uses_inventory"),
    db_rules.drop("recording_is_of_a_variant"),
  ]
}
