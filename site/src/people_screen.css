/* On a phone, a person's buttons go under their name. */
li { flex-wrap: wrap; align-items: center }
li > div { flex: 1 1 14rem }
