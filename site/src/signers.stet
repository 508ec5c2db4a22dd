// The people above someone, nearest first, with what each can sign for and who stands in for them.
import avatar { Avatar }
import ../../src/chain { Member }
import ./format { dollars }

pub view Signers(members: List<Member>) {
  if members.is_empty() {
    <p class="alert warning">
      "No boss is set, so nobody can decide an expense that needs a manager."
    </p>
  }
  <ol class="signers">
    for member in members {
      <li>
        <Avatar name={member.name} aria-hidden="true"/>
        <div>
          <strong>{member.name}</strong>
          <small>{authority_text(member) else "No signing limit"}</small>
          if stand_in_text(member) is some(text) { <small>{text}</small> }
        </div>
      </li>
    }
  </ol>
}

pub fn authority_text(member: Member) -> Text? {
  if member.has_left { return "Has left" }
  "Signs up to {dollars(try member.authority.limit)}"
}

fn stand_in_text(member: Member) -> Text? {
  stand_in = try member.stand_in
  "Stand-in: {stand_in.name}{if stand_in.has_left { ", who has left" } else { "" }}"
}
