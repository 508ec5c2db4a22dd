// Finance's chart of who reports to whom, with forms for the person who is selected.
import calls { Edit }
import editing { Draft }
import text_search
import extra/tree_view
import extra/viewers/trees
import widgets/combobox { Option }
import widgets/toasts
import ../../src/chain { Cover, Member }
import ./layout { MoneyField, Shell }
import ./signers { authority_text, Signers }

view ChainScreen(edit person: Text = "") at "/chain" in Shell {
  live members = await Server.chain.everyone()
  live outline = trees.from_records(@members, tree_item, member => member.authority.boss_id)
  live tree =
    tree_view.tree(@outline, selected: @person, selects_branches: true, on.select: @person = value)

  <title>"Chain"</title>
  <hgroup>
    <h1>"Approval chain"</h1>
    <p>
      "A day's expenses that need a manager go to the nearest one whose limit covers them all, or to their stand-in. A change here moves waiting days at once."
    </p>
  </hgroup>
  <div class="columns chain">
    <div class="stack">
      <tree_view.Rows tree={@tree} label="Who reports to whom" class="card"/>
      <StandIns members={@members}/>
    </div>
    if @members.first_where(member => member.id == @person) is some(selected) {
      <AuthorityEditor member={selected} members={@members} key={selected.id}/>
    } else {
      <p class="empty">"Select someone to set their boss, signing limit and stand-in."</p>
    }
  </div>
}

fn tree_item(member: Member) -> trees.Item {
  trees.Item {
    id: member.id,
    label: member.name,
    detail: authority_text(member) else "",
    starts_open: true,
  }
}

view StandIns(members: List<Member>) {
  if members.all(it => it.stand_in is none) { return }
  <div class="card stack stand-ins">
    <h2>"Stand-ins"</h2>
    <ul class="list">
      for member in members {
        stand_in = member.stand_in else continue
        <li>
          <span>
            "{stand_in.name} stands in for "<a href="/chain?person={member.id}">{member.name}</a>
            if stand_in.has_left { <span class="danger">", but has left"</span> }
          </span>
        </li>
      }
    </ul>
  </div>
}

view AuthorityEditor(member: Member, members: List<Member>) {
  var draft = Draft.of(member.authority)
  var search = ""
  live others = members.filter(it => it.id != member.id).map(option_for)
  live above = Server.chain.above(member.id)

  <div class="card stack">
    <h2>{member.name}</h2>
    <form
      edits={edit @draft}
      key={member.id}
      on.submit={
        await Server.chain.set_authority(member.id, form)
        toasts.show("Saved", kind: :success)
      }
    >
      <div>
        <label>
          "Boss"
          <combobox.SelectField
            value={edit @draft.boss_id}
            options={@others.filter(it => text_search.contains(it.label, @search))}
            saved={@others.first_where(it => it.value == member.authority.boss_id)}
            on.search={@search = value}
            placeholder="Nobody"
          />
        </label>
      </div>
      <MoneyField label="Signing limit" value={edit @draft.limit} placeholder="Not a manager"/>
      <button class="primary">"Save"</button>
    </form>
    if member.authority.limit is not none or member.stand_in is not none {
      <StandInEditor member={member} members={members}/>
    }
    <h3>"Who signs for them"</h3>
    if @above is some(above) { <Signers members={above}/> }
  </div>
}

view StandInEditor(member: Member, members: List<Member>) {
  var draft = Draft.of(member.cover)
  var search = ""
  live offered = members.filter(it => it.id != member.id and not it.has_left).map(option_for)

  fn remove() {
    _ = await Server.chain.set_stand_in(member.id, Edit.of(member.cover, Cover {
      stand_in_id: none,
    }))

    toasts.show("Removed", kind: :success)
  }

  <form
    edits={edit @draft}
    key={member.id}
    on.submit={
      await Server.chain.set_stand_in(member.id, form)
      toasts.show("Saved", kind: :success)
    }
  >
    <div>
      <label>
        "Stand-in"
        <combobox.SelectField
          value={edit @draft.stand_in_id}
          options={@offered.filter(it => text_search.contains(it.label, @search))}
          saved={members.first_where(it => it.id == member.cover.stand_in_id).map(option_for)}
          on.search={@search = value}
          placeholder="Nobody"
        />
      </label>
    </div>
    <small class="detail">
      if member.has_left or member.authority.limit is none {
        "No days go to {member.name}, so none go to their stand-in."
      } else {
        "While {member.name} has a stand-in, {member.name} decides nothing."
      }
    </small>
    <div class="row">
      <button>"Save stand-in"</button>
      if member.stand_in is not none {
        <button type="button" class="ghost" on.click={await remove()}>"Remove stand-in"</button>
      }
    </div>
  </form>
}

fn option_for(member: Member) -> Option { Option { value: member.id, label: member.name } }
