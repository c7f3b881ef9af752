// The deed's stricter rules for property business.
import ../desk
import ../parts/controls { Labelled }
import ../parts/entries { NumberEntry, SharePicker, TextEntry }
import ../rules/constitution { ClearDays, Headcount, Majority, PropertyRules }

fn change(make_change: pure fn(edit PropertyRules)) {
  desk.change(it => make_change(edit it.constitution.property))
}

pub view PropertyForm(rules: PropertyRules) {
  <section class="panel">
    <hgroup>
      <h2>"Rules for property business"</h2>
      <p>
        "A property motion has to meet these as well. Leave blank any that the deed doesn’t have."
      </p>
    </hgroup>
    <div class="entries">
      <Labelled field={:meeting(:property_source)} class="half">
        <TextEntry
          field={:meeting(:property_source)}
          text={rules.source}
          on.change={change(it => it.source = value)}
        />
      </Labelled>
      <Labelled
        field={:meeting(:property_period)}
        class="half"
        hint="From 1 to 365. A property motion needs the longer of the two periods."
      >
        <NumberEntry
          field={:meeting(:property_period)}
          number={rules.notice.value()}
          on.change={change(it => it.notice = value.checked(typed => ClearDays.of(typed)))}
        />
      </Labelled>
      <Labelled
        field={:meeting(:property_minimum)}
        class="half"
        hint="The ordinary quorum still applies."
      >
        <NumberEntry
          field={:meeting(:property_minimum)}
          number={rules.minimum.value()}
          on.change={change(it => it.minimum = value.checked(typed => Headcount.of(typed)))}
        />
      </Labelled>
      <SharePicker
        id="property-share"
        label="Or this share for property, if that’s more"
        hint="Fractions of a trustee are rounded up."
        chosen={rules.share}
        on.change={change(it => it.share = value)}
      />
      <label class="half">
        "Least majority for property"
        <select value={rules.majority} on.change={change(it => it.majority = value)}>
          <option value="">"Just the motion’s own"</option>
          for majority in Majority.all { <option value={majority.name}>{majority.label}</option> }
        </select>
      </label>
      <SharePicker
        id="property-support"
        label="Share who must vote for it"
        hint="This is of everyone in office, even the absent and the interested."
        chosen={rules.support}
        on.change={change(it => it.support = value)}
      />
    </div>
  </section>
}
