// A person, as a reply names them. Two may have one name, so a supervisor's page looks up their
// address by `id`. Engineers are sent these too, so the address itself can't go here.
pub data Who { id: Text, name: Text }
