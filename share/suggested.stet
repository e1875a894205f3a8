// A guide for a new community to start from.
import ./guide { Factor, Guide, Level, Response }

pub const suggested_guide = Guide {
  factors: [
    Factor {
      id: 10,
      name: "Harm",
      question: "How badly were people affected?",
      levels: [
        Level { id: 11, name: "Nuisance" },
        Level { id: 12, name: "Hurtful" },
        Level { id: 13, name: "Frightening" },
        Level { id: 14, name: "Dangerous" },
      ],
    },
    Factor {
      id: 20,
      name: "Intent",
      question: "Did they mean it?",
      levels: [
        Level { id: 21, name: "Accidental" },
        Level { id: 22, name: "Careless" },
        Level { id: 23, name: "Deliberate" },
      ],
    },
    Factor {
      id: 30,
      name: "History",
      question: "Have they been told about this before?",
      levels: [
        Level { id: 31, name: "First time" },
        Level { id: 32, name: "Once before" },
        Level { id: 33, name: "Repeatedly" },
      ],
    },
    Factor {
      id: 40,
      name: "Targeting",
      question: "Was it aimed at someone?",
      levels: [
        Level { id: 41, name: "Nobody" },
        Level { id: 42, name: "A person" },
        Level { id: 43, name: "Someone vulnerable" },
      ],
    },
  ],
  ladder: [
    Response { id: 101, name: "Warning", description: "Say in private which rule was broken." },
    Response { id: 102, name: "Post removed", description: "Take it down, and tell them why." },
    Response { id: 103, name: "One-day mute", description: "They can read, but can't post." },
    Response { id: 104, name: "One-week suspension", description: "They can't sign in." },
    Response { id: 105, name: "One-month suspension", description: "This is their last chance." },
    Response { id: 106, name: "Ban", description: "Their account is closed for good." },
  ],
}
