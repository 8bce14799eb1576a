// Who may do what. The coordinator runs the airstrip, and every other member is an agency.

pub const coordinator_role = 1

pub fn is_coordinator(role: Int) -> Bool { role >= coordinator_role }
