Title,Also written,Plural,Kind
Mr,Mister,Messrs,
Mrs,Missus,,wife
Ms,,,
Miss,,Misses,
Mx,,,
Dr,Doctor,Drs; Doctors,
Prof,Professor,Profs; Professors,
Rev,Revd; Reverend,,
Capt,Captain,,
Lt Col,Lieutenant Colonel,,
Sr.,Senior; Snr,,suffix
Jr.,Junior; Jnr,,suffix
III,,,suffix
PhD,,,suffix
Master,,,child
Sir,,,familiar
Dame,,,familiar
Aunt,Auntie,,familiar
Uncle,,,familiar
Grandma,,,familiar
Grandpa,,,familiar
