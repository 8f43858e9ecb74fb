// The top of each screen about one manual.
import ../../src/manuals { Overview }

pub type Section = text | questions | team | settings

pub view ManualHeader(manual: Overview, section: Section) {
  <title>{manual.settings.title}</title>
  <div class="manual-header">
    <hgroup>
      <h1>{manual.settings.title}</h1>
      <p>
        if manual.language is some(language) { "You're translating into {language}. " }
        {describe_limit(manual.settings.limit)}
      </p>
    </hgroup>
    <nav aria-label="This manual">
      <a href="/manuals/{manual.id}" aria-current={if section is :text { "page" }}>
        "Text"
      </a>
      <a href="/manuals/{manual.id}/questions" aria-current={if section is :questions { "page" }}>
        "Questions"
      </a>
      <a href="/manuals/{manual.id}/team" aria-current={if section is :team { "page" }}>
        "Team"
      </a>
      if manual.may_manage {
        <a href="/manuals/{manual.id}/settings" aria-current={if section is :settings { "page" }}>
          "Settings"
        </a>
      }
    </nav>
    // The Team tab says so itself, where they sign again.
    if manual.has_lapsed_signature and section is not :team {
      <p class="alert warning lapse">
        <span>
          "Your sign-off has lapsed. "
          <a href="/manuals/{manual.id}/team">"See what's changed, and sign again"</a>
        </span>
      </p>
    }
  </div>
}

fn describe_limit(limit: Int) -> Text {
  if limit == 0 { return "Questions spread to sentences with the same words." }
  "Questions spread to sentences that differ by up to {limit.with_noun("word", "words")}."
}
