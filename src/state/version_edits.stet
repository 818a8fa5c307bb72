// Describes versions, and records which of them are running.
part of state

const max_versions = 200
const max_uses = 10_000

pub fn State.version(self, name: VersionName) -> Version {
  @versions.get(name) else fail Refusal(:missing, "there's no version {name}")
}

// A version may name columns that don't exist yet, since it's described before it's deployed.
pub fn State.describe_version(
  edit self,
  name: VersionName,
  base: VersionName?,
  mentions: [Mention],
) {
  claim if succeeds {
    (old self).versions.row(name)?.status != :running
      and @versions.row(name)?.status == :described
      and @versions.differs_only_at(old @versions, name)
  }

  claim if succeeds { @has_dropped_writes_of(old self) }
  claim if succeeds and (old self).is_safe() { @is_safe() }

  // The uses that the line names mean today's columns, and the others what they meant in the base.
  claim if succeeds {
    every use: Use {
      if mentions.any(mention => mention.use == use) {
        @generation_of(name, use) is none
          or @generation_of(name, use) == @generation(use.table_name, use.column)
      } else {
        @generation_of(name, use)
          == if base is some(earlier) { (old self).generation_of(earlier, use) } else { none }
      }
    }
  }

  @check_not_running(name)
  if not @versions.has(name) and @versions.size() >= max_versions {
    fail Refusal(:limit, "there's room for {max_versions} versions")
  }

  var version = Version {}
  if base is some(earlier) { version.usages = @version(earlier).usages }

  spec inherited = version
  for at, mention in mentions {
    invariant every use: Use {
      if mentions[..at].any(done => done.use == use) {
        version.generation_of(use) is none
          or version.generation_of(use) == @generation(use.table_name, use.column)
      } else {
        version.generation_of(use) == inherited.generation_of(use)
      }
    }

    named = mention.use
    if mention.is_removed and not version.has(named) {
      fail Refusal(:missing, "{named.table_name}.{named.column} isn't there to take away")
    }

    version.apply(mention, @generation(named.table_name, named.column))
  }

  if version.use_count() > max_uses {
    fail Refusal(:limit, "a version can have {max_uses} reads and writes")
  }

  @keep_past_writes(name)
  @versions.put(name, version)
}

pub fn State.forget_version(edit self, name: VersionName) {
  claim if succeeds { @has_dropped_writes_of(old self) }
  claim if succeeds and (old self).is_safe() { @is_safe() }

  _ = @version(name)
  @check_not_running(name)
  @keep_past_writes(name)
  @versions.remove(name)
}

pub fn State.start(edit self, name: VersionName) {
  claim succeeds
    == ((old self).versions.row(name) is some(version)
      and version.status is not :running
      and every table_name, usage in version.usages {
        (old self).table_or_empty(table_name).fits(usage)
      })

  claim if succeeds {
    every use: Use { not (old self).is_outdated(name, use) }
  }

  @check_not_running(name)
  version = @version(name)
  if not @can_run(version) {
    fail Refusal { code: :breaks, message: "{name} can't start now", details: @obstacles(name) }
  }

  prove every use: Use { not @is_outdated(name, use) } by {
    outdated_versions_cannot_run(self, name, version, use)
  }

  @versions.put(name, Version { ..version, status: :running })
}

pub fn State.stop(edit self, name: VersionName) {
  version = @version(name)
  if version.status is not :running { fail Refusal(:state, "{name} isn't running") }
  @versions.put(name, Version { ..version, status: :stopped })
}

fn State.check_not_running(self, name: VersionName) {
  if @versions.get(name)?.status == :running { fail Refusal(:state, "{name} is running") }
}
