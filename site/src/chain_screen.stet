// Finance's chart of who reports to whom, with a form for the person who is selected.
import editing { Draft }
import text_search
import extra/tree_view
import extra/viewers/trees
import widgets/combobox { Option }
import widgets/toasts
import ../../src/chain { Member }
import ./layout { MoneyField, Shell }
import ./signers { authority_text, Signers }

view ChainScreen(edit person: Text = "") at "/chain" in Shell {
  live members = await Server.chain.everyone()
  live outline = trees.from_records(@members, tree_item, member => member.authority.boss_id)
  live tree =
    tree_view.tree(@outline, selected: @person, selects_branches: true, on.select: @person = value)

  <title>"Chain"</title>
  <hgroup>
    <h1>"Approval chain"</h1>
    <p>
      "A day's expenses that need a manager go to the nearest one whose limit covers them all. A change here moves waiting days at once."
    </p>
  </hgroup>
  <div class="columns chain">
    <tree_view.Rows tree={@tree} label="Who reports to whom" class="card"/>
    if @members.first_where(member => member.id == @person) is some(selected) {
      <AuthorityEditor member={selected} members={@members} key={selected.id}/>
    } else {
      <p class="empty">"Select someone to set their boss and signing limit."</p>
    }
  </div>
}

fn tree_item(member: Member) -> trees.Item {
  trees.Item {
    id: member.id,
    label: member.name,
    detail: authority_text(member) else "",
    starts_open: true,
  }
}

view AuthorityEditor(member: Member, members: List<Member>) {
  var draft = Draft.of(member.authority)
  var search = ""
  live others =
    members.filter(it => it.id != member.id).map(it => Option { value: it.id, label: it.name })
  live above = Server.chain.above(member.id)

  <div class="card stack">
    <h2>{member.name}</h2>
    <form
      edits={edit @draft}
      key={member.id}
      on.submit={
        await Server.chain.set_authority(member.id, form)
        toasts.show("Saved", kind: :success)
      }
    >
      <div>
        <label>
          "Boss"
          <combobox.SelectField
            value={edit @draft.boss_id}
            options={@others.filter(it => text_search.contains(it.label, @search))}
            saved={@others.first_where(it => it.value == member.authority.boss_id)}
            on.search={@search = value}
            placeholder="Nobody"
          />
        </label>
      </div>
      <MoneyField label="Signing limit" value={edit @draft.limit} placeholder="Not a manager"/>
      <button class="primary">"Save"</button>
    </form>
    <h3>"Who signs for them"</h3>
    if @above is some(above) { <Signers members={above}/> }
  </div>
}
