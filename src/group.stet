// A group of calculations, which is reviewed and funded as a whole.
import server/store
import ./plan { Plan }

pub type Stage = draft

pub type Group { pub readonly plan: Plan, pub readonly stage: Stage = :draft }
pub Group is store.Row

pub fn Group.new(take plan: Plan) -> Group { Group { plan } }
