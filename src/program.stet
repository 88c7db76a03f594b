// What the apprenticeship program sets for everyone.
import ./units { TotalHours }

pub data Category { name: Text, cap: TotalHours }
