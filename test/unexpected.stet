// What a script fails with. It has the name of the check that went wrong.
pub data Unexpected { name: Text }
