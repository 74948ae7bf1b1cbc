// The organizer's two ways to add entrants.
import widgets/combobox { Option }
import ../../share/overview { Overview }
import ../../src/account
import ../../src/entries
import ./member_search

pub view AddMembersForm(overview: Overview) {
  var search = ""
  var chosen: List<Option> = []
  live members = Server.account.members()
  live options =
    @members.map(everyone => member_search.options(yet_to_enter(everyone, overview), @search))

  <form
    on.submit={
      await Server.entries.add_members(overview.id, @chosen.map(option => option.value))
      @chosen = []
    }
  >
    <div>
      <label for="members">"Club members"</label>
      <combobox.MultiSelect
        id="members"
        placeholder="Search by name"
        chosen={@chosen}
        options={@options}
        on.search={@search = value}
        on.change={@chosen = value}
      />
    </div>
    <button disabled={@chosen.is_empty()}>"Add members"</button>
  </form>
}

fn yet_to_enter(members: [account.Member], overview: Overview) -> List<account.Member> {
  members.filter(member => not overview.entrants.any(seat => seat.player == :member(member.id)))
}

pub view AddGuestForm(id: Text) {
  <form
    on.submit={
      await Server.entries.add_guest(id, form)
      form.reset()
    }
  >
    <div>
      <label>"Guest's name" <input name="name" required autocomplete="off"/></label>
      <small class="muted">"A guest has no account, so you choose and report for them."</small>
    </div>
    <button>"Add guest"</button>
  </form>
}
