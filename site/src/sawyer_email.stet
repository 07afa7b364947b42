// Names may repeat, so the shop's people are shown a sawyer's email address beside theirs.
import ../../share/addresses
import ../../src/people

// The server refuses this to a sawyer, so only draw it for a buyer.
pub view SawyerEmail(log_id: Text) {
  live email = Server.people.sawyer_email(log_id)

  <span class="sawyer-email" class.danger={addresses.is_marked(@email else "")}>
    {@email else "…"}
  </span>
}
