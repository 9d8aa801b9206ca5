// A supplier's word that they won't bid for a tender, which may not have been published yet.
import ./interest { Supplier }
import ./tender { Name }

pub data Decline { supplier: Supplier, tender: Name }
